.invoice { max-width: 520px; margin: 0 auto }
.settled { margin: 0; font-size: 22px; font-weight: bold; text-align: center }

.invoice :global(td) { height: auto; padding-block: 6px; border-bottom: 1px dotted #24140e66 }
.invoice :global(tr:has(.total) td) { border-bottom: 3px double var(--ink); font-weight: bold }

.item { font-size: 16px; white-space: normal }
.total { letter-spacing: 0.05em; text-transform: uppercase }
.amount { font: bold 16px var(--typewriter) }
em { margin-left: 0.3em; color: var(--red); font-size: 14px; font-weight: bold; white-space: nowrap }

.friend {
  display: flex;
  align-items: center;
  gap: 8px;
  width: fit-content;
  min-height: 44px;
  margin: 20px auto 0;
  padding: 0 22px;
  border: 4px double var(--gold);
  background: var(--red);
  color: var(--paper);
  font: bold 14px var(--serif);
  letter-spacing: 0.08em;
  text-decoration: none;
  text-transform: uppercase;
}

.friend:hover { background: var(--navy) }

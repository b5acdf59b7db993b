.gazetteer {
  margin: 22px 0;
  padding: 22px clamp(10px, 3vw, 40px);
  border: 3px solid var(--gold);
  background: var(--paper);
  color: var(--ink);
}

h2 { max-width: 520px; margin: 0 auto }
svg { display: block; width: 100% }
.subheading { margin: 4px 0 16px; font-size: 15px; font-style: italic; text-align: center }
.remarks { font: 13px var(--typewriter); white-space: normal }
strong { letter-spacing: 0.05em; text-transform: uppercase }
button { white-space: nowrap }
.gazetteer :global(:is(div, table, tr, th, td)) { background: none }

/* On a narrow screen each row is a card, in which the remarks need a line to themselves. */
.gazetteer :global(td:has(.remarks)) { flex: 1 0 100% }

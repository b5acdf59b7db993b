.panel {
  margin: 22px 0;
  padding: 22px clamp(10px, 3vw, 40px);
  border: 3px solid var(--gold);
  background: var(--paper);
  color: var(--ink);
}

h2 { max-width: 520px; margin: 0 auto }
svg { display: block; width: 100% }
.subheading { margin: 4px 0 16px; font-size: 15px; font-style: italic; text-align: center }
.panel :global(:is(div, table, tr, th, td)) { background: none }

.remarks { font: 13px var(--typewriter); white-space: normal }
strong { letter-spacing: 0.05em; text-transform: uppercase }
button { white-space: nowrap }

/* On a narrow screen each row is a card, in which the remarks need a line to themselves. */
.gazetteer :global(td:has(.remarks)) { flex: 1 0 100% }

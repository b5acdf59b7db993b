.remarks { font: 13px var(--typewriter); white-space: normal }
strong { letter-spacing: 0.05em; text-transform: uppercase }
button { white-space: nowrap }

/* Just too wide for cards, five columns have to close up to leave room for the remarks. */
@media (48rem < width < 64rem) {
  .gazetteer :global(:is(th, td)) { padding-inline: 6px }
  .top-billing { white-space: normal }
}

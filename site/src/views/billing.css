.banner {
  position: relative;
  display: grid;
  grid-template-columns: 1fr 50% 1fr;
  align-items: center;
  padding: 0.3cqw 1cqw 0;
  margin-bottom: 1.7cqw;
  background: var(--red);
  color: var(--paper);
  font: bold 1cqw var(--serif);
  letter-spacing: 0.16em;
  text-align: center;
  text-transform: uppercase;
}

/* This is the scalloped edge of the big top. */
.banner::after {
  content: "";
  position: absolute;
  inset: calc(100% - 1px) 0 auto;
  height: 1.2cqw;
  background: radial-gradient(50% 100% at 50% 0, var(--red) 78%, var(--gold) 81% 96%, transparent 100%) 0 0 / 2.5% 100%;
}

h1, h2, p { margin: 0 }
svg { display: block; width: 100%; overflow: visible }

/* There's room for the longest pair of entries, so that the slider stays put as the log changes. */
.causes {
  min-height: 2.7em;
  margin: 0.2cqw 0 0;
  padding: 0 1em;
  list-style: none;
  font: clamp(9px, 1.25cqw, 12px)/1.35 var(--typewriter);
  text-align: center;
}

.causes li { margin: 0 }
q { font-weight: bold }

@media (max-width: 700px) {
  .banner { grid-template-columns: 1fr; padding: 1.5cqw 2cqw 0; margin-bottom: 4cqw }
  .banner p { display: none }
  .banner::after { height: 2.6cqw; background-size: 6.25% 100% }
  .causes { min-height: 6.75em; font-size: 11px }
}

@media (max-width: 389px) {
  .causes { min-height: 8.1em }
}

@import "stet/look";

@palette { color: #b3231b; gray: warm }

:root {
  --paper: #f7e9c6;
  --ink: #24140e;
  --red: #b3231b;
  --gold: #f4b62c;
  --navy: #16314a;
  --night: #0e1f30;
  --serif: Georgia, "Times New Roman", serif;
  --typewriter: "Courier New", Courier, monospace;
  --font-sans: var(--serif);
  --radius: 3px;

  /* The ship's four coats of paint. */
  --coat-0: #16525c;
  --coat-1: #1d4573;
  --coat-2: #1f5c48;
  --coat-3: #1b5670;
}

html, body, main { margin: 0; background: var(--night) }

/* The page grows with the log, and a scroll bar that came and went would jog the slider. */
html { overflow-y: scroll }

/* The poster is as wide as it can be with its controls still in the window. */
main {
  width: min(100%, max(960px, (100dvh - 190px) * 1.83));
  margin: 0 auto;
  padding: 10px;
}

.poster {
  /* How much of the picture is below the keel. */
  --sea-depth: 2.9cqw;

  container-type: inline-size;
  border: 3px solid var(--gold);
  color: var(--ink);
  background:
    radial-gradient(70% 34% at 50% 17%, var(--paper) 35%, transparent),
    radial-gradient(75% 90% at 50% 55%, transparent 55%, #b9701f55),
    repeating-conic-gradient(from -3deg at 50% 66%, #f3c860 0 6deg, var(--paper) 6.1deg 11.9deg, #f3c860 12deg);
}

/* There's room at the top for as much of the zoom's buttons as hangs below the picture. */
.ringside {
  position: relative;
  display: grid;
  grid-template-columns: 1fr minmax(0, 18em) 1fr;
  align-items: center;
  gap: 6px 12px;
  margin-top: -1px;
  padding: max(2px, 2rem + 4px - var(--sea-depth)) 22px 12px;
  background: var(--navy);
  color: var(--paper);
}

.ringside button {
  min-height: 40px;
  min-width: 40px;
  border: 2px solid var(--paper);
  background: none;
  color: var(--paper);
  font: bold 13px var(--serif);
  letter-spacing: 0.08em;
  text-transform: uppercase;
}

.ringside button:enabled:hover { background: var(--red); color: var(--paper) }
.ringside button:focus-visible { outline: 2px solid var(--gold); outline-offset: 2px }

@media (max-width: 700px) {
  main { padding: 4px }
  .poster { --sea-depth: 6.7cqw }
  .ringside { grid-template-columns: 1fr; gap: 8px; padding-inline: 10px }
}

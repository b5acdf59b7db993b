.stage { position: relative }
.ship { display: block; width: 100%; user-select: none }

.ship.aiming { cursor: crosshair }
.ship:focus { outline: none }
.ship:focus-visible { outline: 3px solid var(--navy); outline-offset: -4px }
.ship:not(:focus-visible, .aiming) .cursor { display: none }

/* The plaque hangs in the rigging, where it covers none of the hull. */
.enquiries { position: absolute; inset: 1.5cqw 8px auto; display: grid; justify-items: center; pointer-events: none }

.plaque {
  padding: 9px 20px;
  border: 4px double var(--gold);
  background: var(--navy);
  box-shadow: 4px 5px 0 #24140e55;
  color: var(--paper);
  font-size: 16px;
  text-align: center;
}

.plaque p { margin: 0 }
.plaque strong { color: var(--gold); font-size: 19px; letter-spacing: 0.08em; text-transform: uppercase }
.entry { font: 13px/1.4 var(--typewriter) }
.entry q { font-weight: bold }

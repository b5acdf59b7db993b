.stage { position: relative }
.hull-control { width: 100cqw }
.ship { display: block; width: 100%; user-select: none }

.aiming { cursor: crosshair }
.hull-control:focus { outline: none }
.hull-control:focus-visible { outline: 3px solid var(--navy); outline-offset: -4px }
.hull-control:not(:focus-visible, .aiming) .cursor { display: none }

/* The plaque hangs in the rigging, where it covers none of the hull. */
.enquiries { position: absolute; inset: auto 8px 80%; display: grid; justify-items: center; pointer-events: none }

.plaque {
  padding: 9px 20px;
  border: 4px double var(--gold);
  background: var(--navy);
  box-shadow: 4px 5px 0 #24140e55;
  color: var(--paper);
  font-size: 16px;
  text-align: center;
}

.plaque p { margin: 0 }
.plaque strong { color: var(--gold); font-size: 19px; letter-spacing: 0.08em; text-transform: uppercase }
.entry { font: 13px/1.4 var(--typewriter) }
.entry q { font-weight: bold }
.but-for-you { color: var(--gold); font-style: italic }

/* The buttons hang below the keel, where they hide no rust unless the visitor has zoomed in. */
.stage :global(.zoomable-buttons) { top: calc(100% - var(--sea-depth)); bottom: auto; z-index: 1 }
.stage :global(button) { border: 1px solid var(--paper); background: var(--navy); color: var(--paper); opacity: 1 }
.stage :global(button:is(:disabled, [aria-disabled="true"])) { color: #f7e9c655 }

@media (max-width: 700px) {
  .stage { height: 89cqw }
  .plaque { padding: 6px 10px; font-size: 15px }
}

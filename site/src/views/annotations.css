.place-name, .occupied-name {
  font-family: var(--serif);
  font-weight: bold;
  text-anchor: middle;
  paint-order: stroke;
  stroke-linejoin: round;
  stroke-width: 6;
}

.land-name { fill: #fff3d6; stroke: #3a1408; text-transform: uppercase; letter-spacing: 0.04em }
.cape-name { fill: #fff3d6; stroke: #0c222b; font-style: italic }
.sea-name { fill: #b8f0ea; stroke: #0c222b; font-style: italic }
.occupied-name { fill: var(--ink); stroke: var(--gold); stroke-width: 8; font-style: italic }
.pin { fill: #fff3d6; stroke: var(--ink); stroke-width: 2.5 }
.tie-edge { stroke: #3a1408; stroke-width: 5.5 }
.tie-thread { stroke: #fff3d6; stroke-width: 2.5 }

.ring { fill: none }
.glow { stroke: #fff3b0; stroke-width: 20; stroke-dasharray: 4 15.9 }
.rim { stroke: var(--ink); stroke-width: 18 }
.hoop { stroke: #fff3b0; stroke-width: 12 }
.bulbs { stroke: var(--red); stroke-width: 8; stroke-dasharray: 0 1; stroke-linecap: round }

.scratch { fill: none; stroke-linecap: round }

.backing { fill: none; stroke: var(--ink); stroke-width: 13; stroke-linecap: round }
.chalk { fill: none; stroke: white; stroke-width: 6; stroke-linecap: round }

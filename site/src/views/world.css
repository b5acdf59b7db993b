path { fill-rule: evenodd; stroke-linejoin: round }

.coat-0 { fill: var(--coat-0) }
.coat-1 { fill: var(--coat-1) }
.coat-2 { fill: var(--coat-2) }
.coat-3 { fill: var(--coat-3) }

.drowned { fill: #ffffff0d; stroke: #ffffff40; stroke-width: 2.5; stroke-dasharray: 3 9 }
.ship-name { fill: var(--paper); font: bold 36px Arial, sans-serif; letter-spacing: 3px; text-anchor: middle }
.load-line { fill: none; stroke: var(--paper); stroke-width: 6 }

.shallows { fill: none; stroke: #c9f5e624 }

/* The coast is inked under the lands, or a new speck would be all ink. */
.coast { fill: #8e3a17; stroke: #3a1408; stroke-width: 6 }
.land { stroke: #4a1a09aa; stroke-width: 1.5 }
.starring { fill: none; stroke: #fff3b0; stroke-width: 4.5 }
.pit { fill: #4a1a0955 }
.flake { fill: #ffd08a55 }

.seams { fill: none; stroke: #0000002e; stroke-width: 2 }
.rivets { fill: none; stroke: #ffffff30; stroke-width: 4; stroke-dasharray: 0 17; stroke-linecap: round }
.hull-edge { fill: none; stroke: var(--ink); stroke-width: 15 }

.type-case { position: absolute; width: 0; height: 0 }

.shade, .edge { stroke-linejoin: round; stroke-width: 7 }
.shade { fill: var(--shade); stroke: var(--shade) }
.edge { fill: var(--edge); stroke: var(--edge) }
.face { fill: var(--face) }
.gems { fill: var(--gem) }

.ink-red { --face: var(--red); --edge: #fff6dc; --shade: var(--navy); --gem: var(--gold) }
.ink-navy { --face: var(--navy); --edge: #fff6dc; --shade: var(--gold); --gem: #fff6dc }
.ink-gold { --face: #ffd560; --edge: #5c0f0b; --shade: #5c0f0b; --gem: var(--red) }

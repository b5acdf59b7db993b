.inked { stroke: var(--ink); stroke-width: 5; stroke-linejoin: round }

.line { fill: none; stroke-width: 3.5 }
.rope { fill: none; stroke: var(--paper) }
.flag { stroke-width: 3 }

.red, .flag-0 { fill: var(--red) }
.white, .flag-1 { fill: #fffaea }
.navy, .flag-2 { fill: var(--navy) }
.gold { fill: var(--gold) }
.crate { fill: #dcae6e }

.back-wave { fill: #9fd3cf }
.middle-wave { fill: #5fa6a6 }
.front-wave { fill: var(--navy); stroke: var(--paper) }

.bedding, .bottle { cursor: grab }
.carried { pointer-events: none }
.halo { fill: #3a2810; stroke: currentColor; stroke-width: 3.5 }
.stalks { stroke: #f3cd6b; stroke-width: 3; stroke-linecap: round }
.twine { stroke: currentColor; stroke-width: 5; stroke-linecap: round }
.fresh .halo { stroke: #8a7452 }
.fresh :is(.stalks, .twine) { opacity: 0.22 }
.glass { fill: var(--milk); stroke: #9fb0b6; stroke-width: 1.5 }
text { fill: #fff6e4; font-size: 14px; font-weight: 700; text-anchor: middle }

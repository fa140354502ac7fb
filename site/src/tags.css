text { fill: #fff6e4; font-size: 13px; text-anchor: middle }

.ewe-tag rect { fill: #2a1e15; opacity: 0.88 }
.ewe-tag text { fill: #d8c6a8 }
.ewe-tag .name { fill: #fff6e4; font-size: 15px; font-weight: 700 }
.spare rect { fill: #24481f }
.spare text { fill: #c5f2b2 }
.short rect { fill: #7a2418 }
.short text { fill: #ffd5cb }

.verdict rect { fill: #2f7a37; stroke: #fff6e4; stroke-width: 1.5 }
.verdict text { font-weight: 700 }
.is-refuses rect { fill: #b02e1b }
.is-can_learn rect { fill: #b23f72 }
.is-for_now rect { fill: #9a6400 }

.dial { fill: #2a1e15 }
.time-left { fill: none; stroke: #ffd166; stroke-width: 4 }
.window text { font-weight: 700 }

.lamb-tag text { font-weight: 700; stroke: #3a2810; stroke-width: 3; paint-order: stroke; stroke-linejoin: round }
.track { fill: #33230e }
.belly { fill: var(--milk) }
.lamb-tag.hungry .belly { fill: var(--bad) }
.lamb-tag.hungry .track { fill: #7a2418 }

.bubble { color: #fff }
.bubble > circle { stroke: #fff6e4; stroke-width: 1.5 }
.bubble :global(svg) { width: 14px; height: 14px; stroke-width: 2.8 }
.refused > circle { fill: #c8321e }
.licked > circle { fill: #d4568c }
.waiting > circle { fill: #6b5a48 }
.hungry > circle { fill: #c26a00 }
.sucking > circle { fill: #3f8a46 }

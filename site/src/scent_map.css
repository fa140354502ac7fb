figure { margin: 0 }
svg { display: block; width: min(100%, 40dvh); margin-inline: auto }
figcaption { margin: 2px 0 0; color: var(--muted-foreground); font-size: 0.8rem; text-align: center }

text { fill: currentColor; font-size: 88px; text-anchor: middle }
.ground { fill: #140f0b }
.rim { fill: none; stroke: currentColor; stroke-width: 14; stroke-linecap: round; opacity: 0.7 }
.note { font-style: italic; opacity: 0.85 }

.range circle { fill: currentColor; fill-opacity: 0.13; stroke: currentColor; stroke-opacity: 0.5; stroke-width: 7 }
.range.focus circle { fill-opacity: 0.28; stroke-opacity: 1; stroke-width: 14 }
.range text, .spotlight text { font-weight: 700; stroke: #140f0b; stroke-width: 18; paint-order: stroke; stroke-linejoin: round }
.due:not(.focus) text { font-weight: 400; opacity: 0.55 }
.dot { fill: currentColor; stroke: #fff6e4; stroke-width: 10 }

.spotlight { color: #fff }
.spotlight :is(circle, line) { fill: none; stroke: #fff; stroke-width: 14 }
.spotlight line { stroke-dasharray: 24 24; stroke-width: 9 }
.spotlight .small { font-size: 76px; font-weight: 400 }

@media (prefers-reduced-motion: no-preference) {
  .dot, .now { transition: cx 0.3s, cy 0.3s }
}

.stars { display: inline-flex; gap: 0.15em }
.stars :global(svg) { width: 1em; height: 1em; color: #8b8171 }
.stars .earned { fill: #ffc83d; color: #b97d0a }

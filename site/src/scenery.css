path { stroke-linecap: round; stroke-linejoin: round }
.pale-straw { stroke: #c9a355; stroke-width: 1.6; opacity: 0.4 }
.dark-straw { stroke: #4a3518; stroke-width: 1.6; opacity: 0.3 }
.stars { stroke: #dfe6ff; stroke-width: 2 }
.frame { fill: none; stroke: #241811; stroke-width: 5 }
.iron { fill: none; stroke: #1d1613; stroke-width: 3.5 }
.rails { fill: none; stroke: #b08c5e; stroke-width: 5 }
.posts { stroke: #8a6740; stroke-width: 8 }
.crate { fill: #8d6a38; stroke: #4e3620; stroke-width: 5 }

.arrow { pointer-events: none; filter: drop-shadow(0 1px 2px rgb(30 18 5 / 0.9)) }
circle, .line { fill: none; stroke: #ffd166; stroke-width: 4; stroke-linecap: round }
circle { stroke-width: 3 }
.line { stroke-dasharray: 1 11 }
.head { fill: #ffd166 }

@media (prefers-reduced-motion: no-preference) {
  .line { animation: march 0.6s linear infinite }
}

@keyframes march { to { stroke-dashoffset: -12 } }

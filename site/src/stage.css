div { display: contents; -webkit-tap-highlight-color: transparent }
svg { display: block; width: 100%; height: 100%; user-select: none; touch-action: none }
svg:has(.held, :global(.carried)) { cursor: grabbing }
.piece { cursor: grab; outline: none }
.margin { cursor: grab; fill: transparent }
.ring { fill: none; stroke: transparent; stroke-width: 3; pointer-events: none }
.piece:is(:hover, :focus-visible, .held) > .ring { stroke: #ffefc4; stroke-dasharray: 6 5 }
.piece[aria-pressed="true"] > .ring { fill: rgb(255 240 200 / 0.35); stroke: #fff6e4; stroke-dasharray: none }
.held { scale: 1.15 }
.target { fill: rgb(255 240 200 / 0.2); stroke: #ffefc4; stroke-width: 2.5; stroke-dasharray: 9 7 }

@media (prefers-reduced-motion: no-preference) {
  .piece:not(.held), .margin { transition: translate 0.9s ease-in-out }
  .lamb { animation: arrive 0.7s ease-out }
}

@keyframes arrive { from { scale: 0.2; opacity: 0 } }

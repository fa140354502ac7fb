svg { display: block; width: 100%; height: 100%; user-select: none; touch-action: none }

@media (prefers-reduced-motion: no-preference) {
  .piece { transition: translate 0.9s ease-in-out }
  .lamb { animation: arrive 0.7s ease-out }
}

@keyframes arrive { from { scale: 0.2; opacity: 0 } }

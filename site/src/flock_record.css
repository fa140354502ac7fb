.flock-record { width: min(940px, 100vw - 16px); max-width: none; height: min(48rem, 100dvh - 16px); max-height: none; padding: clamp(12px, 3vw, 28px); text-align: start }
header { display: flex; flex-wrap: nowrap; align-items: center; justify-content: space-between; margin: 0 }
h2 { margin: 0; font-family: var(--font-heading); font-size: 1.7rem }
#total { margin: 0 0 8px }
.year { display: grid; gap: 2px; margin-block: 12px }
.year > * { margin: 0 }

/* All five years fit across the smallest phone. */
@media (max-width: 350px) {
  .flock-record :global([role="tablist"]) { gap: 10px }
}

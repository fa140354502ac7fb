/* The height is fixed, so that a longer piece of advice doesn't move the shed under the pointer. */
footer { grid-area: advice; display: flex; align-items: center; gap: 18px; height: var(--advice-height); padding: 0 16px }
label { flex: none; margin: 0 }
footer p { margin: 0; font-family: var(--font-heading); font-size: 1.15rem; line-height: 1.2 }
strong { color: #ffd98a; font-weight: 400 }

h2 { margin: 0 0 6px; font-size: 1.15rem }
ol { display: grid; gap: 5px; margin: 0; padding: 0; list-style: none }
li { display: grid; grid-template-columns: 4.4em 1fr; gap: 6px; margin: 0; line-height: 1.3 }
time { color: var(--muted-foreground); font-variant-numeric: tabular-nums; white-space: nowrap }
.good { color: var(--good) }
.bad { color: var(--bad) }

@media (max-width: 900px) {
  footer { gap: 12px; padding: 0 10px }
  footer p { font-size: 0.95rem; line-height: 1.15 }
}

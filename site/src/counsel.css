footer { grid-area: advice; display: flex; align-items: center; gap: 18px; min-height: 58px; padding: 6px 16px }
label { flex: none; margin: 0 }
footer p { margin: 0; font-family: var(--font-heading); font-size: 1.15rem; line-height: 1.2 }
strong { color: #ffd98a; font-weight: 400 }

h2 { margin: 0 0 6px; font-size: 1.15rem }
ol { display: grid; gap: 5px; margin: 0; padding: 0; list-style: none }
li { display: grid; grid-template-columns: 4.4em 1fr; gap: 6px; margin: 0; line-height: 1.3 }
time { color: var(--muted-foreground); font-variant-numeric: tabular-nums; white-space: nowrap }
.good { color: var(--good) }
.bad { color: var(--bad) }

.help { width: min(44rem, 100vw - 24px); max-width: none }
h2 { font-family: var(--font-heading); font-size: 1.7rem; outline: none }
h3 { margin: 0 0 2px; color: #ffd98a; font-size: 1rem }
.lessons, .keys { display: grid; grid-template-columns: repeat(auto-fit, minmax(15rem, 1fr)); gap: 16px 28px; margin-block: 16px }
.keys { align-items: start; padding-top: 16px; border-top: 1px solid var(--border) }
section { margin: 0; line-height: 1.45 }
section:last-child { grid-column: 1 / -1 }
ul { display: grid; gap: 6px; margin: 0; padding: 0; list-style: none }
li { display: flex; align-items: center; gap: 10px; margin: 0 }
li > svg { width: 24px; height: 24px }

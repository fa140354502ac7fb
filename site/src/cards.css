.record { display: grid; gap: 10px; outline: none }

/* The name and the close button stay in sight as the card scrolls, over the panel's padding. */
header {
  position: sticky;
  top: -12px;
  z-index: 1;
  display: flex;
  align-items: center;
  gap: 10px;
  margin: -6px 0;
  padding: 6px 0;
  background: var(--panel);
}
h2 { flex: 1; margin: 0; font-size: 1.5rem }
.swatch { flex: none; width: 12px; height: 12px; border-radius: 50% }
header .swatch { width: 20px; height: 20px }
.doing { min-height: 2lh; margin: -4px 0 0; line-height: 1.35 }

dl { display: grid; align-items: baseline; grid-template-columns: auto 1fr; gap: 2px 14px; margin: 0 }
dt { color: var(--muted-foreground); font-weight: 400 }
dt, dd { margin: 0 }

.row { --gap: 6px }
.blocked { opacity: 0.45 }

.mothers, .due { display: grid; margin: 0; padding: 0; list-style: none }
.due { margin-top: -10px }
li { display: flex; align-items: center; gap: 6px; margin: 0; padding: 4px 0; border-top: 1px solid var(--border) }
li div { flex: 1; line-height: 1.15 }
small { display: block; color: var(--muted-foreground) }
.verdict { margin-right: 4px; color: var(--good); font-size: 0.85rem; font-weight: 600 }
.is-refuses { color: var(--bad) }
.is-can_learn { color: #ff9cc6 }
.is-for_now { color: #ffd166 }

.autumn { display: flex; flex-direction: column; min-height: 100dvh; background: linear-gradient(#f6d9a8, #fbf3e0 420px) }

header { display: grid; justify-items: center; gap: 8px; margin: 0; padding: 26px 16px 0; text-align: center }
h1 { margin: 0; font-size: clamp(1.9rem, 5vw, 2.8rem); outline: none }
p { margin: 0 }
.row { justify-content: center; margin-top: 6px }

section { display: grid; gap: 8px; width: min(1040px, 100% - 20px); margin: 24px auto 0 }
section:last-of-type { margin-bottom: 24px }
h2 { margin: 0; font-family: var(--font-heading); font-size: 1.6rem }

ul { display: grid; grid-template-columns: repeat(auto-fill, minmax(min(12rem, 46%), 1fr)); gap: 10px; margin: 0; padding: 0; list-style: none }
li {
  display: flex;
  flex-direction: column;
  gap: 2px;
  margin: 0;
  padding: 8px 10px 10px;
  border: 2px solid var(--border);
  border-radius: 14px;
  background: var(--background);
  line-height: 1.3;
  cursor: pointer;
}
li > svg { width: 100%; height: 88px; border-radius: 8px; background: linear-gradient(#f3e7c4 65%, #cfc57f 65%) }
h3 { margin: 4px 0 0; font-family: var(--font-heading); font-size: 1.25rem }
small { color: var(--muted-foreground) }
small:last-of-type { margin-bottom: 6px }

/* A button that takes the focus brings its picture into sight, clear of the tally. */
li button { margin-top: auto; scroll-margin-block: 12rem 8rem }
#lambs .chosen { border-color: #3f8a46; background: #eef8e8 }
#ewes .chosen { border-color: #b02e1b; background: #fdeeea }
#ewes .chosen > svg { opacity: 0.4 }

footer {
  position: sticky;
  bottom: 0;
  display: flex;
  align-items: center;
  justify-content: space-between;
  gap: 12px;
  margin-top: auto;
  padding: 10px max(12px, 50% - 520px);
  border-top: 1px solid var(--border);
  background: var(--background);
  box-shadow: 0 0 18px rgb(60 40 10 / 0.18);
  line-height: 1.3;
}
footer button { flex: none }
#outlook { font-family: var(--font-heading); font-size: clamp(1rem, 4vw, 1.3rem); font-weight: 700 }
.blocked { opacity: 0.45 }

.summer { min-height: 100dvh; padding-bottom: 32px; background: linear-gradient(#9fd3f0, #eaf6ee 340px, #fbf7ea 700px) }

header { display: grid; justify-items: center; gap: 8px; margin: 0; padding: 26px 16px 0; color: #1d2f38; text-align: center }
header :is(h1, p) { margin: 0 }
h1 { font-size: clamp(1.9rem, 5vw, 2.8rem); outline: none }
.row { justify-content: center; margin-top: 6px }
.when { font-family: var(--font-heading); font-size: 1.15rem; font-style: italic }
header :global(.stars) { font-size: 2rem }

.book {
  width: min(940px, 100% - 16px);
  margin: 28px auto 0;
  padding: clamp(12px, 3vw, 28px);
  border: 1px solid var(--border);
  border-radius: 14px;
  background: var(--background);
}
.book h2 { margin: 0; font-family: var(--font-heading); font-size: 1.6rem }
.book > p { margin: 4px 0 14px }

.night {
  --advice-height: 3.8rem;
  position: relative;
  display: grid;
  grid-template:
    "bar side" auto
    "stage side" minmax(0, 1fr)
    "advice side" auto / minmax(0, 1fr) clamp(290px, 27vw, 390px);
  height: 100dvh;
  background: #1e1712;
}

header { grid-area: bar; display: flex; flex-wrap: nowrap; align-items: center; gap: 14px; margin: 0; padding: 8px 12px; white-space: nowrap }
header :is(h1, p) { margin: 0; white-space: nowrap }
h1 { font-size: 1.3rem }
.clock { min-width: 4.4em; color: #ffd98a; font-size: 1.1rem; font-variant-numeric: tabular-nums; text-align: right }
progress { flex: 1; min-width: 0 }
.born { color: var(--muted-foreground) }
.segmented { flex: none; flex-wrap: nowrap }

.stage { grid-area: stage; position: relative; min-height: 0 }
.stage > button { position: absolute; top: 2px; right: 8px }
.diary-sheet > button { position: absolute; top: 12px; right: 12px }

.dawn {
  position: absolute;
  top: 9%;
  left: 50%;
  display: grid;
  justify-items: center;
  gap: 12px;
  width: min(24rem, 100% - 32px);
  padding: 20px 24px 24px;
  border-radius: 18px;
  background: linear-gradient(#43263a, #2a1c16);
  box-shadow: 0 0 120px 30px rgb(255 190 143 / 0.55);
  text-align: center;
  translate: -50%;
}
.dawn h2 { margin: 0; font-family: var(--font-heading); font-size: 2.4rem }
.dawn p { max-width: 22em; margin: 0; font-size: 1.1rem }

aside {
  --panel: #271e17;
  grid-area: side;
  display: flex;
  flex-direction: column;
  gap: 14px;
  padding: 12px 16px 16px;
  overflow-y: auto;
  scroll-padding-top: 60px;
  background: var(--panel);
}

@media (max-width: 1100px) {
  h1, .segmented span { display: none }
}

@media (max-width: 560px) {
  .born { display: none }
}

@media (max-width: 400px) {
  .night { --advice-height: 4.6rem }
}

/* On a phone that's on its side, the top bar and the advice need the whole width. */
@media (max-width: 820px) {
  .night {
    grid-template-areas: "bar bar" "stage side" "advice advice";
    grid-template-columns: minmax(0, 1fr) 290px;
  }
}

/* On an upright screen the shed gets all the room, and a card covers the end that its animal
   isn't in. At the bottom, it covers the advice too. */
@media (orientation: portrait) {
  .night { grid-template: "bar" auto "stage" minmax(0, 1fr) "advice" auto / minmax(0, 1fr) }
  header { gap: 8px; padding: 6px 8px }
  aside { display: none }
  aside.open {
    display: flex;
    position: absolute;
    grid-area: stage;
    inset: auto 0 calc(-1 * var(--advice-height));
    max-height: calc(var(--share) * 100% + var(--advice-height));
    border-radius: 18px 18px 0 0;
    box-shadow: 0 0 24px rgb(0 0 0 / 0.5);
  }
  aside.open.at-top { inset: 0 0 auto; max-height: calc(var(--share) * 100%); border-radius: 0 0 18px 18px }
}

/* Buttons are larger on a touch screen, and only just fit across the smallest phone. */
@media (max-width: 350px) {
  header { gap: 2px }
}

@import "stet/look";

@palette { color: #e3a63c; gray: warm }

:root {
  --radius: 10px;
  --font-heading: "Iowan Old Style", "Palatino Linotype", Palatino, Georgia, "Liberation Serif", serif;
  --good: #9fd98a;
  --bad: #ff8f7a;
  --milk: #fffaf0;
}

.night {
  display: grid;
  grid-template: "bar bar" auto "stage side" minmax(0, 1fr) / minmax(0, 1fr) clamp(290px, 27vw, 380px);
  height: 100dvh;
  background: #1e1712;
}
.night > header { grid-area: bar; display: flex; align-items: center; gap: 16px; margin: 0; padding: 8px 16px }
.night h1 { margin: 0; font-size: 1.35rem }
.stage { grid-area: stage; position: relative; min-height: 0 }
.night > aside { grid-area: side; display: grid; align-content: start; gap: 10px; padding: 0 16px 16px; overflow-y: auto }

@import "stet/look";

@palette { color: #e3a63c; gray: warm }

:root {
  --radius: 10px;
  --font-heading: "Iowan Old Style", "Palatino Linotype", Palatino, Georgia, "Liberation Serif", serif;
  --good: #9fd98a;
  --bad: #ff8f7a;
  --milk: #fffaf0;
}

.night { display: grid; grid-template-rows: auto minmax(0, 1fr); height: 100dvh; background: #1e1712 }

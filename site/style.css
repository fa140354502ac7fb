@import "stet/look";

@palette { color: #e3a63c; gray: warm }

:root {
  --radius: 10px;
  --font-heading: "Iowan Old Style", "Palatino Linotype", Palatino, Georgia, "Liberation Serif", serif;
  --good: #9fd98a;
  --bad: #ff8f7a;
  --milk: #fffaf0;
}

.toasts { --toasts-inset: auto auto 4.5rem 1rem }

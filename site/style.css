@import "stet/look";

@palette { color: #e3a63c; gray: warm }

:root {
  --radius: 10px;
  --font-heading: "Iowan Old Style", "Palatino Linotype", Palatino, Georgia, "Liberation Serif", serif;
  --good: #9fd98a;
  --bad: #ff8f7a;
  --milk: #fffaf0;
}

/* Toasts hang on the shed's back wall, where they cover no sheep. */
.toasts { --toasts-inset: 3.4rem auto auto 1rem }

/* When a card is there, they cover the advice, and leave its name and close button in sight. */
@media (orientation: portrait) {
  main:has(aside.open.at-top) .toasts { --toasts-inset: auto auto 0.5rem 1rem }
}

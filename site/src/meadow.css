.hills { display: block; width: 100%; height: clamp(70px, 10vw, 150px); margin-bottom: -1px }

/* The dots are daisies and buttercups, on tiles whose sizes keep them from lining up. */
.meadow {
  padding: 0 6px 24px;
  background:
    radial-gradient(circle at 30px 40px, #ffd84a 1.5px, #fff 2px 4px, transparent 4.5px) 0 0 / 197px 131px,
    radial-gradient(circle at 90px 20px, #ffe35c 2.5px, transparent 3px) 0 0 / 139px 173px,
    radial-gradient(circle at 60px 70px, #fff 2px, transparent 2.5px) 0 0 / 311px 97px,
    linear-gradient(#a8d272, #8cbf5a);
}

ul {
  display: flex;
  flex-wrap: wrap;
  justify-content: space-evenly;
  row-gap: 24px;
  max-width: calc(var(--columns) * 290px);
  margin: 0 auto;
  padding: 0;
  list-style: none;
}

li { width: max(122px, 90% / var(--columns)); margin: 0 }
li:nth-child(even) { translate: 0 14px }
li svg { display: block; max-width: 250px; margin: auto; overflow: visible }
text { fill: #1f3a12; font-size: 16px; font-weight: 600; text-anchor: middle }
.mother { font-family: var(--font-heading); font-size: 21px }
.poorly { fill: #7a1c0c; font-style: italic }
.heart { fill: #c2185b; font-style: normal }

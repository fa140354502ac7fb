.title { display: grid; grid-template: "menu picture" 100dvh / clamp(320px, 33vw, 470px) minmax(0, 1fr); background: #1e1712 }
.picture { grid-area: picture; min-height: 0 }
.menu { grid-area: menu; display: grid; align-content: safe center; gap: 20px; padding: 24px clamp(20px, 3vw, 44px); overflow-y: auto }

h1 { margin: 0; color: #ffe6b3; font-size: clamp(2.2rem, 4.6vw, 4rem); line-height: 1 }
p { margin: 0; color: #d9c9b0; font-size: 1.1rem; line-height: 1.5 }

.row { --gap: 4px 20px }
ul { display: grid; gap: 10px; margin: 0; padding: 0; list-style: none }
li { margin: 0 }
li button {
  display: flex;
  align-items: center;
  justify-content: space-between;
  gap: 10px;
  width: 100%;
  padding: 12px 16px;
  border: 1px solid #4d3d2e;
  border-radius: 12px;
  background: #2c2219;
  font-size: 1.2rem;
  text-align: left;
}
li button:hover { border-color: #e3a63c; background: #3a2c1e }
li .first { border-color: #e3a63c; box-shadow: 0 0 22px rgb(227 166 60 / 0.25) }
b { font-family: var(--font-heading); font-size: 1.3rem }
small { display: block; color: #c4b49a; font-size: 0.9rem }

@media (orientation: portrait) {
  .title { grid-template: "picture" minmax(240px, 1fr) "menu" auto / minmax(0, 1fr); height: 100dvh }
  .picture { overflow: hidden }
  .picture :global(#shed) { height: auto; min-height: 100% }
  .menu { gap: 12px; padding-block: 16px }
  p { font-size: 1rem; line-height: 1.4 }
  li button { padding-block: 8px }
}

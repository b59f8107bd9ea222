.beaches { width: min(720px, 100vw - 24px); max-width: none; background: var(--paper) }

header { display: flex; flex-wrap: nowrap; align-items: center; gap: 12px; margin-bottom: 12px }
h2 { flex: none; margin: 0; font: 700 1.6rem / 1.2 var(--font-heading) }
.total { flex: 1; margin: 0; color: var(--faint); font-size: 0.9rem; line-height: 1.2 }

ol, ul {
  display: grid;
  grid-template-columns: repeat(auto-fill, minmax(min(190px, 45%), 1fr));
  gap: 8px;
  margin: 0;
  padding: 0;
  list-style: none;
}

li { margin: 0 }

.choice {
  display: grid;
  grid-template-columns: 1fr auto;
  align-items: center;
  gap: 4px;
  width: 100%;
  height: 100%;
  padding: 10px 12px;
  border: 1px solid var(--edge);
  border-radius: 12px;
  background: var(--panel);
  text-align: start;
}

button.choice:hover { border-color: var(--lure) }
.choice[aria-current="true"] { border-color: var(--lure); box-shadow: 0 0 0 1px var(--lure) }
strong { grid-column: 1 / -1; font: 700 1.05rem / 1.25 var(--font-heading); overflow-wrap: anywhere }
small { color: var(--faint) }
.brood { display: flex; gap: 2px; color: #b3a283 }
.brood :global(svg) { display: block; width: 20px; height: 20px }
.hatched { color: var(--lure) }
.tide { margin-bottom: 8px }
.tide .choice { background: #dcefea }

.mine { margin-top: 16px; outline: none }
.mine header { justify-content: space-between; margin-bottom: 8px }
h3 { margin: 0; font: 700 1.25rem / 1.2 var(--font-heading) }
.mine p { margin: 0; color: var(--faint) }
.mine ul { grid-template-columns: repeat(auto-fill, minmax(210px, 1fr)) }
.mine li { display: grid; grid-template-rows: 1fr auto; gap: 2px }
.tools { display: flex; flex-wrap: wrap; justify-content: space-between; gap: 2px }

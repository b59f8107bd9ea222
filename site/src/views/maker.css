.maker {
  display: grid;
  grid-template-columns: minmax(0, max(260px, (100dvh - 84px) * 1000 / 730)) 320px;
  grid-template-areas: "header header" "stage side";
  align-items: start;
  justify-content: center;
  gap: 10px 18px;
  padding: 12px 18px;
}

header { grid-area: header; display: flex; align-items: center; justify-content: space-between; gap: 6px }
h1 { margin: 0; font-size: 1.7rem; white-space: nowrap; outline: none }
p, label { margin: 0 }

/* It keeps its height whatever it says, so that nothing moves from under a finger. */
.ruling {
  position: sticky;
  top: 0;
  z-index: 3;
  display: grid;
  align-items: center;
  min-height: 52px;
  padding: 2px 14px;
  border: 2px solid var(--lure);
  border-radius: 14px;
  background: var(--panel);
  color: var(--lure);
  font-size: 1rem;
  line-height: 1.25;
}

.ruling strong { font: 700 1.45rem var(--font-heading) }
.flawed { border-color: var(--danger); color: var(--danger) }

.saving { display: flex; flex-wrap: wrap; gap: 6px 8px }
.saving :global(button) { flex: 1; min-height: 40px }
.saving p { width: 100%; color: var(--lure); text-align: center }

@media (max-width: 820px) and (orientation: portrait) {
  .maker {
    grid-template-columns: minmax(0, 1fr);
    grid-template-areas: "header" "stage" "side";
    gap: 5px;
    padding: 4px 6px 12px;
  }
}

@media (max-width: 820px), (max-height: 500px) {
  h1 { font-size: 1.15rem }
}

/* On a small beach the tiles and the prompt shrink too, so that they stay below his bubble. */
.spelling {
  position: absolute;
  inset: auto 0 0;
  min-height: 10cqw;
  display: flex;
  flex-wrap: wrap;
  align-items: center;
  align-content: center;
  justify-content: center;
  gap: 5px 2cqw;
  padding: 1cqw 2cqw;
  pointer-events: none;
}

p { margin: 0 }

.tiles { display: flex; flex-wrap: wrap; justify-content: center; gap: 0.5cqw }
.tiles:empty { display: none }

.tiles span {
  width: 1.35em;
  border-radius: 0.22em;
  background: var(--panel);
  box-shadow: 0 0.14em 0 var(--danger), 0 0.25em 0.3em rgb(0 40 50 / 0.35);
  color: var(--danger);
  font: 700 clamp(3.6cqw, 16px, 4.8cqw) / 1.45 var(--font-letters);
  text-align: center;
}

.tiles .lured { color: var(--lure); box-shadow: 0 0.14em 0 #064e4b, 0 0.25em 0.3em rgb(0 40 50 / 0.35) }
.spoiled span { background: #ffd9d2 }

.prompt {
  padding: 0.15em 0.8em;
  border-radius: 1em;
  background: rgb(12 62 72 / 0.75);
  color: white;
  font-size: clamp(1.8cqw, 12px, 4cqw);
}

.prompt:empty { display: none }

@media (prefers-reduced-motion: no-preference) {
  .tiles span { animation: land 0.18s ease-out }
}

@keyframes land { from { transform: translateY(-0.5em) scale(1.25); opacity: 0 } }

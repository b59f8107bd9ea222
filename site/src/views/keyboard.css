.keyboard { grid-area: keys; display: none; flex-direction: column; gap: 5px; align-self: end }
.keyboard > div { display: flex; justify-content: center; gap: 4px }

button {
  position: relative;
  flex: 0 1 calc(10% - 3.6px);
  min-width: 0;
  height: 42px;
  padding: 0;
  border-radius: 7px;
  background: #efe3c8;
  color: var(--faint);
  font: 700 1.1rem var(--font-letters);
  text-align: center;
  touch-action: pan-x pan-y; /* Two thumbs on the keys aren't a pinch. */
  user-select: none;
}

/* A browser gives the nearest key a first finger that lands in a gap, but not a second. */
button::before { content: ""; position: absolute; inset: -2.5px -2px }

button:active { translate: 0 2px }
.useful { background: white; color: var(--ink); box-shadow: 0 2px 0 #c9b68c }
.enter { flex-basis: 22%; font: 600 0.95rem var(--font-sans) }
.ready { background: var(--lure); color: white }

@media (pointer: coarse), (max-width: 820px) and (orientation: portrait) {
  .keyboard { display: flex }
}

@media (max-width: 820px) and (orientation: portrait) {
  .keyboard { position: sticky; bottom: 0; padding: 5px 0 8px; background: var(--paper) }
  .keyboard.idle { display: none }
}

@media (max-height: 360px) and (orientation: landscape) {
  button { height: 34px }
}

@media (max-height: 500px) and (orientation: landscape) {
  .keyboard.idle { display: none }
}

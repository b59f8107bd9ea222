/* It's as high with a piece as without, so that choosing one moves nothing. */
.piece {
  display: grid;
  align-content: center;
  gap: 4px;
  min-height: 92px;
  padding: 4px 10px;
  border: 1px solid var(--edge);
  border-radius: 14px;
  background: var(--panel);
}

.piece > div, .reach { display: flex; align-items: center; gap: 4px; min-height: 32px }
strong { flex: 1; font: 700 1.05rem var(--font-heading) }
p { margin: 0; color: var(--faint); font-size: 0.88rem; line-height: 1.3 }
.reach { margin-inline-start: auto }
output { width: 3.6em; text-align: center; white-space: nowrap }

h2 { margin: 0 0 4px; font: 500 0.875rem var(--font-sans); letter-spacing: 0 }

@media (hover: none) {
  .for-keys { display: none }
}

.words { padding: 10px 6px 6px; border: 1px solid var(--edge); border-radius: 14px; background: var(--panel) }

h2 { display: flex; justify-content: space-between; align-items: baseline; margin: 0 8px 4px; font-size: 1.1rem }
h2 small { color: var(--faint); font: 400 0.8rem var(--font-sans); letter-spacing: 0 }
.for-touch { display: none }

@media (hover: none) {
  .for-touch { display: inline }
  .for-mouse { display: none }
}

ul { margin: 0; padding: 0; list-style: none }
li { margin: 0 }

.word {
  display: flex;
  align-items: center;
  justify-content: space-between;
  gap: 8px;
  width: 100%;
  min-height: 34px;
  padding: 2px 8px;
  border-radius: 8px;
  cursor: help;
}

.rehearsed { background: #f5ead0 }
.ruled-out { opacity: 0.35 }
.letters { color: var(--danger); font: 700 1.2rem / 1.25 var(--font-letters); white-space: nowrap }

/* The underline tells the two kinds of letter apart for someone who can't see the colors. */
.lured { color: var(--lure); box-shadow: inset 0 -2px 0 currentColor }
.route { color: var(--faint); font-size: 0.72rem; line-height: 1.15; text-align: end }

/* A small screen has no room for the routes, but a tap still shows one on the beach. */
@media (max-width: 820px), (max-height: 500px) {
  .words { padding: 4px }
  h2 { margin: 0 5px; font-size: 0.85rem }
  ul { display: flex; flex-wrap: wrap }
  .word { min-height: 28px; padding: 0 6px }
  .letters { font-size: 1rem }
  .route { display: none }
}

@media (min-width: 821px) and (501px <= height <= 720px) {
  .word { min-height: 26px; padding-block: 0 }
  .letters { font-size: 1.05rem }
}

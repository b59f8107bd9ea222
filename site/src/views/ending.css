.ending {
  display: flex;
  flex-direction: column;
  gap: 10px;
  padding: 16px;
  border: 1px solid var(--edge);
  border-radius: 14px;
  background: var(--panel);
}

h2 { margin: 0; font: 700 1.6rem / 1.2 var(--font-heading) }
p { margin: 0; font-size: 1rem }
ul { margin: 0; padding: 0; list-style: none }
li { display: flex; align-items: center; gap: 10px; margin: 4px 0; color: var(--faint); font-size: 1rem }
li :global(svg) { flex: none; width: 22px; height: 22px }
li.done { color: var(--lure); font-weight: 600 }
.ending :global(button) { min-height: 42px; font-size: 1rem }

@media (max-width: 820px), (max-height: 500px) {
  .ending { flex-flow: row wrap; gap: 4px 8px; padding: 8px 12px 12px }
  h2, ul, p { width: 100% }
  h2 { font-size: 1.3rem }
  .ending :global(button) { flex: 1 }
}

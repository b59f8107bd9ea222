.help { width: min(560px, 100vw - 24px); max-width: none; background: var(--paper); font-size: 1rem }

h2 { margin: 0; font: 700 1.6rem / 1.2 var(--font-heading); outline: none }
p, ul { margin: 12px 0 }
ul { padding-inline-start: 20px }
li { margin: 6px 0 }
button { width: 100%; min-height: 40px }

.example { display: flex; justify-content: center; padding: 10px; border-radius: 12px; background: var(--panel) }
.example span { display: flex; flex-direction: column }
.example span:first-child { align-items: end }
.example small { padding: 0 8px; color: var(--faint) }
b { color: var(--danger); font: 700 2rem / 1.2 var(--font-letters) }
.lured { color: var(--lure); box-shadow: inset 0 -3px 0 currentColor }

p { margin: 0 }

/* His guess stays in sight when what's below it is scrolled. */
.mind {
  position: sticky;
  top: 0;
  z-index: 1;
  display: flex;
  justify-content: space-between;
  gap: 12px;
  padding: 10px 14px;
  border: 2px solid var(--tone);
  border-radius: 14px;
  background: var(--panel);
  --tone: var(--danger);
}

.mind.lured { --tone: var(--lure) }
.mind p { display: flex; flex-direction: column }
.mind small { color: var(--faint); font-size: 0.8rem }
.mind strong { font: 700 1.45rem / 1.25 var(--font-letters) }
.guess strong { color: var(--tone) }
.mind .steps { flex-direction: column-reverse; text-align: end }
.close strong { color: var(--danger) }

.turns { grid-area: turns; display: flex; align-items: baseline; gap: 12px }
.count { color: var(--faint); white-space: nowrap; line-height: 28px }
ol { display: flex; flex-wrap: wrap; gap: 6px; margin: 0; padding: 0; list-style: none }

li {
  margin: 0;
  padding: 2px 10px;
  border-radius: 8px;
  background: #dcece4;
  color: #075c58;
  font: 700 0.95rem / 1.5 var(--font-letters);
  overflow-wrap: anywhere;
}

li.stumble { background: #fbdfd8; color: #a12a20 }
li small { font: 400 0.8rem var(--font-sans); color: inherit }

@media (max-width: 820px), (max-height: 500px) {
  .mind { padding: 2px 10px; border-radius: 10px }
  .mind p, .mind .steps { flex-direction: row; align-items: baseline; gap: 5px; white-space: nowrap }
  .mind strong { font-size: 0.95rem; line-height: 1.6 }
  .mind small { font-size: 0.72rem }
  .count { font-size: 0.8rem; line-height: 20px }
  li { padding: 0 6px; font-size: 0.8rem }

  /* If the line is too long, the end of "steps from the nest" gives way. */
  .mind .steps { min-width: 0 }
  .steps small { overflow: hidden; text-overflow: ellipsis }
}

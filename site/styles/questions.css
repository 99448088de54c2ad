/* The questions on the screen. */
.questions {
  header { display: flex; align-items: center; justify-content: space-between; gap: 8px }
  header .row { --gap: 0 }
  h2, h3, p { margin: 0 }
  h2 { font-size: 1.15rem }
  ol { margin: 8px 0 0; padding: 0; list-style: none }
}

.score { color: var(--muted-foreground) }

.question {
  display: grid;
  grid-template-columns: minmax(0, 1fr);
  gap: 6px;
  margin: 0;
  padding-block: 12px;
  border-top: 1px solid var(--border);
  outline: none;

  h3 { font-size: 1rem }
  [role="status"]:empty { margin-top: -6px }
  > .link { justify-self: start; font-size: 0.85rem }
}

.options { display: flex; flex-wrap: wrap; gap: 6px }
.options button { min-width: 2.5rem }
.options [aria-pressed="true"] { outline: 2px solid var(--ink); outline-offset: -2px }
.reply { display: flex; flex-flow: row nowrap; gap: 6px }
.reply .input { flex: 1; min-width: 0 }

.solution { padding: 8px 10px; border-radius: 8px; background: var(--desk) }
.solved .solution { background: color-mix(in oklab, #2e9e5b 15%, var(--paper)) }
.solved .solution strong { color: light-dark(#14683a, #84dba6) }

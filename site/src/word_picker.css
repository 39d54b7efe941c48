fieldset { display: grid; gap: .75rem; min-width: 0; padding: 0; border: 0 }
legend { padding: 0; margin-bottom: .6rem }

.choices { display: flex; flex-wrap: wrap; gap: .4rem }
.choices label {
  position: relative;
  display: block;
  padding: .3rem .85rem;
  border: 1px solid var(--border);
  border-radius: 1.2rem;
  background: var(--card);
  cursor: pointer;
}
.choices .word { font-size: 1.12rem }
.choices small { display: block; color: inherit; font-weight: 400; opacity: .8 }

/* The box is invisible but covers its label, so the keyboard and screen readers still find it. */
.choices input { position: absolute; inset: 0; width: 100%; height: 100%; margin: 0; opacity: 0; cursor: inherit }
.choices label:hover { border-color: var(--primary) }
.choices label:has(:checked) { border-color: var(--primary); background: var(--primary); color: var(--primary-foreground) }
.choices label:has(:disabled) { border-color: var(--border); opacity: .65; cursor: not-allowed }
.choices label:has(:focus-visible) { outline: 2px solid var(--ring); outline-offset: 2px }

.explained { display: grid; grid-template-columns: repeat(auto-fill, minmax(9.5rem, 1fr)) }
.explained label { padding-block: .45rem; border-radius: var(--radius) }

.words { display: flex; flex-wrap: wrap; gap: 0 .6em; padding: 0; list-style: none; font-size: 1.5rem }
.words li:not(:last-child)::after { content: "·"; margin-inline-start: .6em; color: var(--muted-foreground) }

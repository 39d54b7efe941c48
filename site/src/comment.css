.comment { display: flex; align-items: start; gap: .75rem; border-radius: var(--radius); outline: none }
.comment > div { display: grid; flex: 1; grid-template-columns: minmax(0, 1fr); gap: .2rem }
.comment:focus { box-shadow: 0 0 0 .5rem var(--paper); background: var(--paper) }
.by-painter { margin-inline: -.75rem; padding: .75rem; background: var(--paper) }

.byline { display: flex; flex-wrap: wrap; align-items: center; gap: 0 .5rem }
.byline :global(time) { font-size: .85rem }
.text { white-space: pre-wrap; overflow-wrap: anywhere }
.actions { display: flex; gap: 1rem }
.actions button { color: var(--muted-foreground); font-size: .85rem }

.quote {
  min-width: 0;
  overflow: hidden;
  padding-inline-start: .6rem;
  border-inline-start: 2px solid var(--border);
  color: var(--muted-foreground);
  font-size: .9rem;
  text-overflow: ellipsis;
  white-space: nowrap;
}

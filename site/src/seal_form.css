.open { display: grid; align-items: start; gap: 1.5rem; max-width: none }
.open > footer { align-items: center; justify-content: end; grid-column: 1 / -1 }
.open > footer > p { flex: 1 1 18rem; max-width: none }
.open textarea { min-height: 7rem }

/* Autosave draws the two buttons under quoted typing with no gap. A rule reaches another file's
   elements only with :global. */
.open :global(.draft dl + button + button) { margin-left: .5rem }

@media (min-width: 56rem) {
  .open { grid-template-columns: 2fr 3fr }
}

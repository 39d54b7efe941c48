.new-word { display: flex; flex-flow: row wrap; align-items: start; gap: 1rem; max-width: none }
.new-word > :global(div) { flex: 1 1 10rem }
.new-word > :global(div:nth-child(2)) { flex-grow: 3; flex-basis: 16rem }
.new-word > button { margin-top: 1.6rem }

.terms {
  display: grid;
  grid-template-columns: repeat(auto-fill, minmax(min(18rem, 100%), 1fr));
  gap: 0 2.5rem;
  padding: 0;
  list-style: none;
}
.terms > li { display: flex; align-items: start; padding-block: .8rem; border-bottom: 1px solid var(--border) }
.terms > li > div { flex: 1; min-width: 0 }
.terms strong { font-size: 1.35rem }
.terms form { gap: .5rem; margin-top: .4rem }

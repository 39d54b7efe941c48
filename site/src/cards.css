.cards {
  display: grid;
  grid-template-columns: repeat(auto-fill, minmax(min(15rem, 100%), 1fr));
  gap: 2.25rem 1.75rem;
  padding: 0;
  list-style: none;
}
.cards > li { position: relative; display: grid; align-content: start; gap: .2rem; min-width: 0; overflow-wrap: anywhere }

/* A painting is shown whole, since a crop would change what it says. */
.bay {
  position: relative;
  display: flex;
  align-items: center;
  justify-content: center;
  height: 14.5rem;
  margin-bottom: .7rem;
  padding: 1.4rem;
  border-radius: var(--radius);
  background: var(--paper);
}
.bay img { max-width: 100%; max-height: 100%; box-shadow: var(--hung) }
.bay .wax { --size: 2rem; position: absolute; inset: auto .9rem -.7rem auto }

h3 { font-size: 1.3rem; font-style: italic }
h3 a { color: inherit; text-decoration: none }
h3 a:hover { color: var(--primary-text) }

/* The title's link covers its whole card, apart from the link to its crit. */
h3 a::after { content: ""; position: absolute; inset: 0; z-index: 1 }
.in-crit a { position: relative; z-index: 2 }

.turnout { --gap: .5rem; margin-top: .2rem }
.verdicts { display: flex; flex-wrap: wrap; gap: 0 .7rem }
.verdicts .word { display: inline-flex; align-items: center; gap: .2rem; font-size: 1.05rem }
.verdicts :global(svg) { width: .85em; height: .85em }
.across { color: var(--across) }
.missed { color: var(--missed) }

.cards {
  display: grid;
  grid-template-columns: repeat(auto-fill, minmax(min(15rem, 100%), 1fr));
  gap: 2.25rem 1.75rem;
  padding: 0;
  list-style: none;
}
.cards > li { position: relative; display: grid; align-content: start; gap: .2rem; min-width: 0; overflow-wrap: anywhere }

h3 { font-size: 1.3rem; font-style: italic }
h3 a { color: inherit; text-decoration: none }
h3 a:hover { color: var(--primary-text) }

/* The title's link covers its whole card. */
h3 a::after { content: ""; position: absolute; inset: 0; z-index: 1 }

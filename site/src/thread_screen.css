.thread { display: grid; grid-template-columns: minmax(0, 1fr); align-items: start; gap: 2rem 3rem }
.easel, .critique { display: grid; grid-template-columns: minmax(0, 1fr); gap: 1.25rem }
.critique { gap: 1.75rem }

.wall-label { overflow-wrap: anywhere }
.wall-label h1 { margin-bottom: .35rem; font-size: 2rem; font-style: italic }

@media (min-width: 56rem) {
  .thread { grid-template-columns: minmax(0, 5fr) minmax(0, 6fr) }

  /* The painting stays in view while the discussion scrolls by. */
  .easel { position: sticky; top: 5rem }
}

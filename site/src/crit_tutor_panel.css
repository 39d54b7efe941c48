.unhung { overflow-wrap: anywhere }

/* The marks are narrow and their headings upright, so that 30 paintings fit across a laptop. A
   larger crit or a smaller screen scrolls, with the names and the headings staying in view. */
.choices { width: fit-content; max-width: 100%; max-height: 85vh }

/* The table gives each column a width of its own, in a style attribute. */
.choices :global(table) { width: auto; min-width: 0 !important; table-layout: auto }
.choices :global(td) { height: auto; padding-block: .2rem }
.choices :global(td.mark), .painting { padding-inline: 0; border-inline-start: 1px solid var(--border); text-align: center }
.choices :global(th) { width: auto !important; vertical-align: bottom }
.choices :global(td:has(.chosen)) { background: color-mix(in srgb, var(--across) 14%, transparent) }
.student { display: block; width: min(9rem, 26vw); line-height: 1.2; white-space: normal; overflow-wrap: anywhere }

.painting > div { max-height: 8rem; margin: .4rem auto; font-size: .78rem; line-height: 1.13; text-align: start; writing-mode: vertical-rl; rotate: 180deg }
.painting a { display: block; overflow: hidden; color: inherit; text-decoration: none; text-overflow: ellipsis; white-space: nowrap }
.painting a:hover { text-decoration: underline }
.painting .word { color: var(--foreground) }

.chosen { color: var(--across); font-weight: 700 }
.awaited { color: var(--primary-text) }
.own, .excused { color: var(--muted-foreground) }
.key { --gap: .2rem 1.25rem }

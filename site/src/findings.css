.results { display: grid; gap: 1.4rem }
.across { --tone: var(--across) }
.missed { --tone: var(--missed) }
.unprompted { --tone: var(--unprompted) }

h3 { display: flex; align-items: center; gap: .4rem; margin-bottom: .5rem }
ul { display: grid; gap: .65rem; padding: 0; list-style: none }
li { display: grid; grid-template-columns: 7.5rem minmax(0, 1fr) 4rem; align-items: center; column-gap: .75rem }
li > .word { font-size: 1.35rem; line-height: 1.15 }
li > .number { text-align: end; white-space: nowrap }
li > small { grid-column: 2 / -1; color: var(--muted-foreground) }
.unprompted li > .word { font-size: 1.15rem }

.bar { position: relative; height: .65rem; border-radius: 1rem; background: var(--paper) }
.bar > div { height: 100%; border-radius: inherit; background: var(--tone); print-color-adjust: exact }
.bar::after { content: ""; position: absolute; inset: -.25rem auto -.25rem calc(50% - 1px); border-left: 2px solid var(--foreground) }

/* Half is only a threshold for the painter's own words. */
.unprompted .bar::after { content: none }

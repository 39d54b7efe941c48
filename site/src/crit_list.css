/* A year of crits scrolls here, so that it doesn't push the paintings off the wall. */
.crits { display: grid; gap: .6rem; max-height: 14.5rem; padding: 0; overflow-y: auto; list-style: none }
.crits li { display: flex; flex-wrap: wrap; align-items: center; gap: .1rem .7rem }
.crits a { min-width: 0; font: 500 1.3rem/1.4 var(--font-heading); overflow-wrap: anywhere }

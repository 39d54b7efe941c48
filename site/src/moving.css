.misfit, .moving { overflow-wrap: anywhere }

/* Many crits scroll here, so that the buttons stay in view. */
.destinations { display: grid; gap: .6rem; max-height: 14.5rem; overflow-y: auto }
.destinations label { display: flex; align-items: center; gap: .6rem; padding: .15rem .25rem }
.destinations .title { font: 500 1.2rem/1.4 var(--font-heading) }
.destinations :is(.badge, small) { flex: none }

.envelope { display: flex; align-items: start; gap: 1.25rem }
.envelope > div { flex: 1; min-width: 0 }
.envelope details { margin-top: .6rem; padding: 0; border: 0 }

.opened { --gap: .5rem; animation: unfold .7s ease-out }
.statement {
  margin: 0;
  padding: 0;
  border: 0;
  color: inherit;
  font: 1.15rem/1.5 var(--font-heading);
  white-space: pre-wrap;
  overflow-wrap: anywhere;
}

@keyframes unfold { from { opacity: 0; clip-path: inset(0 0 100%) } to { clip-path: inset(0) } }
@media (prefers-reduced-motion) { .opened { animation: none } }

section { display: grid; grid-template-columns: minmax(0, 1fr); gap: 1rem; padding-top: 1.5rem; border-top: 1px solid var(--border) }
ol { display: grid; grid-template-columns: minmax(0, 1fr); gap: 1.1rem; padding: 0; list-style: none; outline: none }
.empty { padding: 1.5rem; border: 1px dashed var(--border); border-radius: var(--radius) }
ol:empty { display: none }

.turning-point {
  display: flex;
  align-items: center;
  gap: 1rem;
  color: var(--primary-text);
  font: italic 1.05rem var(--font-heading);
  text-align: center;
}
.turning-point::before, .turning-point::after { content: ""; flex: 1; border-top: 1px solid; opacity: .4 }

.hush {
  display: flex;
  align-items: center;
  justify-content: center;
  gap: .5rem;
  padding: 1rem;
  border: 1px dashed var(--border);
  border-radius: var(--radius);
  color: var(--muted-foreground);
}

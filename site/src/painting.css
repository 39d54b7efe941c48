.hung { position: relative; width: fit-content; max-width: 100% }
.hung:has(.blank) { width: 100%; aspect-ratio: 4 / 3 }
.hung > img { display: block; max-width: 100%; max-height: max(18rem, 100dvh - 20rem); box-shadow: var(--hung) }
.hung + .row { --gap: .25rem; margin: -.5rem -.5rem -.25rem }

.blank {
  display: grid;
  place-content: center;
  width: 100%;
  height: 100%;
  padding: 1rem;
  background:
    repeating-linear-gradient(0deg, #8881 0 1px, transparent 1px 3px),
    repeating-linear-gradient(90deg, #8881 0 1px, transparent 1px 3px),
    var(--card);
  box-shadow: var(--hung);
  color: var(--muted-foreground);
  text-align: center;
}
.blank .word { font-size: 1.35rem }

.close-up { width: 96vw; max-width: none; height: 94dvh; max-height: none; padding: 0; overflow: hidden }
.close-up img { width: 96vw; height: 94dvh; object-fit: contain }
.close { position: absolute; inset: .75rem .75rem auto auto }

@import "stet/look";

/* The color is sealing wax, on the warm white of a studio wall. */
@palette { color: #a13a28; gray: warm }

:root {
  --font-heading: "Iowan Old Style", "Palatino Linotype", Palatino, Georgia, "Liberation Serif", serif;
  --font-size: 15px;
  --radius: 6px;
  --background: light-dark(#faf7f1, #181513);
  --card: light-dark(#fffefb, #221e1b);
  --across: light-dark(#2f6f4e, #7cc39c);
  --missed: light-dark(#96590f, #dda85f);
  --unprompted: light-dark(#3d5f94, #94b2e4);
  --hung: 0 1px 2px #0004, 0 8px 18px -6px #0006;
  --paper: light-dark(#f3ebdc, #2c2620);
}

h1, h2, h3 { font-family: var(--font-heading); font-weight: 500; letter-spacing: -.01em }
h1 { font-size: clamp(1.9rem, 4vw, 2.5rem); line-height: 1.1 }
h2 { font-size: 1.5rem }
h3 { font-size: 1.2rem }

/* Every screen spaces its parts with a grid's gap. */
:where(main :is(h2, h3, p, ul, ol):not(.flow > *)) { margin-block: 0 }
hgroup > p { margin-top: .3rem }
main.flow > section { display: grid; gap: 1rem; padding-top: 1rem; border-top: 1px solid var(--border) }

.brand { font-family: var(--font-heading); font-size: 1.15rem; font-weight: 500 }

/* The tutor's words look the same wherever they appear. */
.word { font-family: var(--font-heading); font-style: italic; font-weight: 500; overflow-wrap: anywhere }

.eyebrow {
  color: var(--tone, var(--muted-foreground));
  font: 600 .78rem/1.4 var(--font-sans);
  letter-spacing: .09em;
  text-transform: uppercase;
}

/* Whatever the painter seals is on this paper. */
.paper { padding: 1.4rem; border: 1px solid var(--border); border-radius: var(--radius); background: var(--paper) }
.paper button { background: var(--card); box-shadow: 0 0 0 1px var(--border) }

.wax {
  display: inline-block;
  flex: none;
  width: var(--size, 1.4rem);
  height: var(--size, 1.4rem);
  border-radius: 48% 52% 55% 45% / 53% 46% 54% 47%;
  background:
    radial-gradient(circle, transparent 40%, #0004 43%, #fff3 48%, transparent 52%),
    radial-gradient(circle at 35% 30%, #c9553f, #8a2a1b 75%);
  box-shadow: 0 1px 2px #0005;
}
.wax.large { --size: 3.5rem }

td.word { font-size: 1.15rem }
.short-form { max-width: 28rem }
.dead-end { display: grid; justify-items: center; gap: 1rem; padding: 18vh 1rem 0; text-align: center }

.dead-end > * { margin: 0 }

.welcome {
  display: grid;
  grid-template-columns: repeat(auto-fit, minmax(min(20rem, 100%), 1fr));
  place-content: center;
  align-items: center;
  gap: 3rem;
  max-width: 60rem;
  min-height: 100dvh;
  margin-inline: auto;
  padding: 2rem 1.25rem;
}
.welcome h1 { font-size: clamp(2.5rem, 6vw, 3.8rem) }
.welcome .lede { font: italic 1.35rem/1.35 var(--font-heading); color: var(--muted-foreground) }
.welcome ol { display: grid; gap: .5rem; padding-inline-start: 1.25rem }

.sign-in { width: 100%; max-width: 24rem; margin-inline: auto }
.signed-out { visibility: hidden }
.sign-in-again { width: 26rem; border: 0; background: none; box-shadow: none }
.sign-in-again[open] { display: grid; gap: 1rem }
.sign-in-again > .row { order: -1 }
.sign-in-again::backdrop { background: var(--background) }
fieldset[name=code] { display: contents }

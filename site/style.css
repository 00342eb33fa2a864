@import "stet/look";

/* Henna for what can be pressed, and the green and gold of the bride's caftan for what's hers. */
@palette { color: #9a3d17; gray: warm }

:root {
  --radius: 0.6rem;
  --font-size: 1rem;
  --font-heading: "Iowan Old Style", "Palatino Linotype", Palatino, Georgia, "Liberation Serif", serif;
  --background: light-dark(#fcf7ef, #17120f);
  --green: #0f4636;
  --gold: #e9c46a;
  --cream: #fdf6e7;
  --hand-skin: #f6dcc0;
  --hand-edge: #d0a37a;
  --hand-henna: #85300f;
}

h1 { font-size: clamp(1.75rem, 5vw, 2.4rem) }
h2 { font-size: 1.35rem }
h1, h2, h3 { font-family: var(--font-heading); letter-spacing: 0; overflow-wrap: anywhere }
.brand { font-family: var(--font-heading); font-size: clamp(0.95rem, 4.4vw, 1.15rem); --hand-width: 1.4rem }
.account { color: inherit; text-decoration: none }
.shell > main { max-width: 68rem }

/* These space their own children. */
:is(.festive, .night-body) p { margin-block: 0 }

/* A green panel with a zellige pattern. A hand on it is drawn in gold. */
.festive {
  color: var(--cream);
  background: var(--green) url(./zellige.svg) center / 56px;
  border-radius: calc(var(--radius) * 1.5);
  --hand-skin: var(--green);
  --hand-edge: var(--gold);
  --hand-henna: var(--gold);
}
.festive :is(h1, h2, h3) { margin: 0; color: inherit }
.eyebrow { font-size: 0.8rem; font-weight: 600; letter-spacing: 0.08em; text-transform: uppercase }
.festive .eyebrow { color: var(--gold) }

.dead-end { display: grid; justify-items: center; gap: 1.25rem; padding: 3rem 1rem; text-align: center }
.dead-end h1 { margin: 0; font-size: 1.5rem }

.setup { width: 100%; max-width: 44rem; margin-inline: auto }

.sign-in { width: 100%; max-width: 24rem; margin-inline: auto }
.signed-out { visibility: hidden }
.sign-in-again { width: 26rem; border: 0; background: none; box-shadow: none }
.sign-in-again[open] { display: grid; gap: 1rem }
.sign-in-again > .row { order: -1 }
.sign-in-again::backdrop { background: var(--background) }
fieldset[name=code] { display: contents }

@media print {
  /* A view's own rule would win otherwise, and some of these hold email addresses. */
  .screen-only { display: none !important }
  [role=tablist], .shell > header { display: none }
  .shell > main { padding-bottom: 0 } /* or it may spill onto a blank sheet */
  .festive { color: inherit; background: none; --gold: currentColor }
}

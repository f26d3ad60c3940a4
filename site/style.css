@import "stet/look";

@palette { color: #24506b; gray: warm }

:root {
  --font-heading: "Iowan Old Style", "Palatino Linotype", Charter, Georgia, serif;
  --radius: 8px;
  --paper: light-dark(#faf8f3, #171614);
}

body { background: var(--paper) }
main.flow { max-width: 92rem; padding-top: 1.5rem }
h1 { font-size: clamp(1.5rem, 2.6vw, 2.1rem); letter-spacing: -0.01em }
main > hgroup p, main > header hgroup p { max-width: none }
h2 { font-size: 1.2rem }

/* The bar lines up with the screens, which are wider than the look's own. */
@media (min-width: 1000px) {
  .shell > header { padding-inline: max(2.5rem, (100vw - 92rem) / 2 + 2.5rem) }
}

/* On a tablet, the bar's links need a line of their own. */
@media screen and (min-width: 769px) and (max-width: 1099px) {
  .shell > header { flex-wrap: wrap; row-gap: 0.4rem; height: auto; padding-block: 0.7rem }
  .shell > header > nav { order: 1; flex-basis: 100% }
}

/* Just above that, a comparison's link and a draft's number leave no room for the icons. */
@media (min-width: 1100px) and (max-width: 1199px) {
  .shell > header.revised > nav svg { display: none }
}

/* A state's class sets the three colors that whatever shows it is drawn in. */
.is-matches { --ink: var(--success); --mark: var(--success-mark); --tint: var(--success-soft) }
.is-open { --ink: var(--warning); --mark: var(--warning-mark); --tint: var(--warning-soft) }

.is-explained {
  --ink: var(--primary-text);
  --mark: light-dark(#4b8bb5, #6fb0da);
  --tint: light-dark(#e4f0f8, #1c2f3c);
}

.would-be-fixed, .would-be-improved {
  --ink: var(--success);
  --mark: var(--success-mark);
  --tint: var(--success-soft);
}

.would-be-shifted { --ink: var(--warning); --mark: var(--warning-mark); --tint: var(--warning-soft) }
.would-be-broken { --ink: var(--destructive); --mark: var(--destructive); --tint: var(--destructive-soft) }

.eyebrow {
  color: var(--muted-foreground);
  font-size: 0.7rem;
  font-weight: 600;
  letter-spacing: 0.06em;
  text-transform: uppercase;
}

/* A table that lies on the page as a sheet of paper. */
.sheet { margin: 0; padding: 0; border: 1px solid var(--border); border-radius: var(--radius); background: var(--card) }
.sheet tr { --row-background: var(--card) }
.sheet th { background: var(--card) }
.sheet td { padding-block: 0.35rem }
.sheet :is(th, td):first-child { padding-inline-start: 0.9rem }
.sheet :is(th, td):last-child { padding-inline-end: 0.9rem }

/* On a phone, such a table's rows become cards. */
@media (max-width: 640px) {
  .sheet.stacks { padding-inline: 0.9rem }
  .sheet.stacks td { padding-block: 0.1rem }
  .sheet.stacks td:first-child { padding-inline-start: 0 }
}

/* In their usual corner, toasts would cover the buttons of the next review. */
.toasts { --toasts-inset: auto auto 1rem 1rem }

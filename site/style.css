@import "stet/look";

@palette { color: #24506b; gray: warm }

:root {
  --font-heading: "Iowan Old Style", "Palatino Linotype", Charter, Georgia, serif;
  --radius: 8px;
  --paper: light-dark(#faf8f3, #171614);
}

body { background: var(--paper) }
main.flow { max-width: 92rem }
h1 { font-size: clamp(1.5rem, 2.6vw, 2.1rem); letter-spacing: -0.01em }
h2 { font-size: 1.2rem }

/* A state's class sets the three colors that whatever shows it is drawn in. */
.is-matches { --ink: var(--success); --mark: var(--success-mark); --tint: var(--success-soft) }
.is-open { --ink: var(--warning); --mark: var(--warning-mark); --tint: var(--warning-soft) }

.is-explained {
  --ink: var(--primary-text);
  --mark: light-dark(#4b8bb5, #6fb0da);
  --tint: light-dark(#e4f0f8, #1c2f3c);
}

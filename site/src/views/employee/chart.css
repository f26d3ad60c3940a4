.chart {
  margin: 0;
  padding: 0.75rem 1rem;
  border: 1px solid var(--border);
  border-radius: var(--radius);
  background: var(--card);
}

.chart svg { display: block; width: 100%; height: auto; font-size: 12px }

.counted { --fill: var(--primary-text); --edge: var(--primary-text) }
.voided { --fill: var(--destructive-soft); --edge: var(--destructive) }
.outside { --fill: var(--warning-soft); --edge: var(--warning-mark) }

.step { fill: var(--fill); stroke: var(--edge); stroke-width: 1.2 }
.other-year { fill: var(--secondary) }
.over-cap { fill: var(--card); opacity: 0.65; pointer-events: none }
.month { fill: var(--muted-foreground) }
.ground { stroke: var(--input) }

.draft line { stroke: var(--mark); stroke-width: 1.5; stroke-dasharray: 6 4 }
.draft text { fill: var(--ink); font-weight: 600 }
.cap line { stroke: var(--foreground) }
.cap text { fill: var(--foreground); font-weight: 600 }

figcaption { display: flex; flex-wrap: wrap; gap: 0.2rem 1.2rem; margin-top: 0.5rem; font-size: 0.8rem }

figcaption span::before {
  content: "";
  display: inline-block;
  width: 1rem;
  height: 0.55rem;
  margin-inline-end: 0.4rem;
  border: 1px solid var(--edge);
  border-radius: 2px;
  background: var(--fill);
}

/* The picture shrinks with the screen, and its words mustn't shrink as far. */
@media (max-width: 600px) {
  .chart svg { font-size: 21px }
  .month { display: none }
}

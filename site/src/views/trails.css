.trails { position: absolute; width: 100%; height: 100%; overflow: visible; }
polyline { fill: none; stroke-linecap: round; stroke-linejoin: round; vector-effect: non-scaling-stroke; }

.glow { fill: var(--gesture); fill-opacity: 0.17; }
.heard { stroke: var(--gesture); stroke-width: 3.5px; stroke-dasharray: none; }
.hand { stroke: var(--hand); stroke-width: 1.2px; stroke-opacity: 0.85; }

.legend { display: flex; flex-wrap: wrap; gap: 0 0.65rem; margin: 0; color: var(--muted-foreground); font-size: 0.75rem; }
.swatch { display: flex; align-items: center; gap: 0.3rem; }
.swatch::before { content: ""; width: 0.85rem; height: 4px; border-radius: 2px; background: var(--gesture); }
.swatch.thin { margin-right: 0.5rem; }
.swatch.thin::before { height: 1px; background: var(--hand); }
.swatch.take::before { background: var(--take); }

/* On a phone, a second line would come out of the field's height. */
@media (max-width: 26rem) {
  .legend { column-gap: 0.4rem; }
  .swatch { gap: 0.2rem; }
  .swatch::before { width: 0.55rem; }
  .swatch.thin { margin-right: 0.2rem; }
}

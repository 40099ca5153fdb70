/* In a short window this scrolls by itself. The padding leaves room for focus rings. */
.controls {
  grid-area: controls;
  display: flex;
  flex-direction: column;
  gap: clamp(0.8rem, 1.6vh, 1.4rem);
  overflow-y: auto;
  margin-inline: -0.3rem;
  padding: 0.5rem 0.3rem 0;
  scrollbar-width: thin;
}

small { color: var(--muted-foreground); font-size: 0.78rem; font-weight: 400; }

.scale { display: grid; grid-template-columns: 5.6rem minmax(0, 1fr); gap: 0.4rem; }
select { width: 100%; min-width: 0; }

.forgiveness { display: grid; grid-template-columns: 1fr auto; gap: 0.15rem; }
.forgiveness output { color: var(--hold); font-variant-numeric: tabular-nums; }
.forgiveness input, .forgiveness small { grid-column: span 2; width: 100%; }

.segmented { flex: none; display: flex; width: 100%; }
.segmented button { flex: 1; padding-inline: 0; }

.switches { display: grid; gap: 0.5rem; }

.help { display: grid; gap: 0.5rem; margin-top: auto; color: var(--muted-foreground); font-size: 0.78rem; }
.help p { margin: 0; }
.help .keys { line-height: 1.9; }

@media (pointer: coarse) {
  .help .keys { display: none; }
}

.readout {
  display: flex;
  flex-wrap: wrap;
  align-items: center;
  gap: 0.3rem 1rem;
  padding: 0.5rem 0.9rem;
  border-bottom: 1px solid var(--edge);
}

/* Its size mustn't depend on its words, or the field would move under the player's hand. */
.reading {
  flex: 1 1 22rem;
  display: grid;
  grid-template: 1.25rem 1.25rem / 3.6rem minmax(0, 1fr);
  align-items: center;
  column-gap: 0.5rem;
  min-width: 0;
  margin: 0;
  color: var(--gesture, var(--muted-foreground));
  white-space: nowrap;
}

.reading b { grid-row: span 2; font: 400 1.75rem/1 var(--font-heading); text-align: center; }
.reading span { color: var(--muted-foreground); font-size: min(0.85rem, 3.1vw); font-variant-numeric: tabular-nums; }

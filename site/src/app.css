main {
  display: grid;
  grid-template:
    "title instrument" auto
    "deck instrument" auto
    "controls instrument" minmax(0, 1fr)
    "controls notes" auto / 15.5rem minmax(0, 1fr);
  gap: 0.85rem 1.5rem;
  height: 100dvh;
  min-height: 35rem;
  padding: 1rem 1.25rem;
  background: var(--night);
}

header { grid-area: title; }
header p { margin: 0.4rem 0 0; color: var(--muted-foreground); }

h1 { margin: 0; color: var(--hold); font-size: 2.9rem; font-weight: 400; line-height: 1; }
h1 small { display: block; color: var(--hand); font-size: 1.3rem; font-style: italic; line-height: 1.3; }

.instrument {
  grid-area: instrument;
  display: grid;
  grid-template: auto minmax(17rem, 1fr) / minmax(0, 1fr);
  overflow: hidden;
  border: 1px solid var(--edge);
  border-radius: 14px;
  background: #0c1622;
}

@media (max-width: 52rem) {
  main {
    grid-template: "title" auto "instrument" max(68svh, 24rem) "deck" auto "notes" auto "controls" 1fr / minmax(0, 1fr);
    height: auto;
    padding: 0.75rem;
  }

  h1, h1 small { display: inline; font-size: 1.7rem; }
}

/* A press goes through to the field, unless it's on the button. */
.welcome { position: absolute; inset: 0 4.5rem 0 0; pointer-events: none; }
.welcome :global(button) { pointer-events: auto; }

.example { position: absolute; inset: 0; }

.example p {
  position: absolute;
  margin: 0;
  color: var(--gesture);
  font: italic clamp(0.9rem, 1.6vw, 1.3rem) / 1.2 var(--font-heading);
}

p.is-hold { top: 82%; left: 4%; }
p.is-slide { top: 71%; left: 46%; white-space: nowrap; }
p.is-vibrato { top: 62%; right: 0; }

.invitation { position: absolute; inset: 7% -3.5rem auto 1rem; text-align: center; }
.invitation h2 { margin: 0; font-size: clamp(1.5rem, min(3.6vw, 5.5vh), 2.8rem); font-weight: 400; }
.invitation p { margin: 0.3rem 0 min(1rem, 1.5vh); color: #b4c1d6; font-size: 1rem; }

/* A phone keeps the page silent until its first touch has ended. */
.touch-hint { display: none; }

@media (pointer: coarse) {
  .touch-hint { display: block; }
}

/* It's beside the field or below it, so nothing that it says can move the field. */
.deck { grid-area: deck; display: grid; gap: 0.35rem; }

.buttons { display: grid; grid-template-columns: 1fr 1fr; gap: 0.35rem; }

p { margin: 0; font-size: 0.78rem; font-variant-numeric: tabular-nums; }
.state { color: var(--muted-foreground); }
.recording { color: var(--recording); }
button.recording { border-color: var(--recording); }
button.replaying { border-color: var(--take); color: var(--take); }

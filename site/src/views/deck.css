/* It's beside the field or below it, so nothing that it says can move the field. */
.deck { grid-area: deck; display: grid; gap: 0.35rem; }

.buttons { display: grid; grid-template-columns: 7rem minmax(0, 1fr); align-items: center; gap: 0.35rem; }

/* Large text can squeeze a column, but never the switch in it. */
.switch { justify-self: center; min-width: 0; }
label { position: relative; min-width: min-content; -webkit-user-select: none; user-select: none; }

/* A tap can replace an icon, and the page would then not hear the end of a touch that began on it. */
.buttons :global(svg) { pointer-events: none; }

/* A switch covers its whole label, since a click on the label itself would take the field's focus. */
input { position: static; }
input::after { content: ""; position: absolute; inset: 0; }

p { margin: 0; font-size: 0.78rem; font-variant-numeric: tabular-nums; }
.state { color: var(--muted-foreground); line-height: 0.8rem; }
.recording { color: var(--recording); }
.replaying { color: var(--take); }

/* On a phone, a third row would push the written notes further out of view. */
@media (max-width: 52rem) {
  .buttons { grid-template-columns: 1.2fr 1fr auto auto; }
  .state { grid-column: span 3; }
  .buttons :global(svg) { display: none; }
  button { padding-inline: 0; }
  label { gap: 0.3rem; padding: 0.2rem 0.15rem; font-size: 0.8rem; }
}

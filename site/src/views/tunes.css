.tunes { display: grid; gap: 0.55rem; padding-top: 1.25rem; border-top: 1px solid var(--edge); }
p { margin: 0; }
.muted { font-size: 0.78rem; }
.prompt { color: var(--next); }
progress { --primary: var(--next); width: 100%; }

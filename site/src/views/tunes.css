.tunes { display: grid; gap: 0.55rem; padding-top: 1.25rem; border-top: 1px solid var(--edge); }
p { margin: 0; }
.muted { font-size: 0.78rem; }
progress { width: 100%; }

.prompt {
  position: absolute;
  top: 0.75rem;
  left: 0.9rem;
  padding: 0.3rem 0.9rem;
  border: 1px solid #6ee7b755;
  border-radius: 1rem;
  background: var(--night);
  color: var(--next);
  pointer-events: none;
}

/* Each of these is just the size of the control, and is touched only through it. */
div { display: grid; grid-template-columns: 100%; pointer-events: none; }
div > div > :global(*) { pointer-events: auto; }

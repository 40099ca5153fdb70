@import "stet/look";

@palette { color: #ffc861; gray: cool }

:root {
  --font-heading: "Iowan Old Style", "Palatino Linotype", Palatino, Georgia, "Liberation Serif", serif;
  --night: #080e17;
  --edge: #22324a;
  --hand: #e9eff8;
  --slide: #7fb0ff;
  --hold: #ffc861;
  --vibrato: #ff86b6;
  --next: #6ee7b7;
  --take: #b48cff;
  --recording: #ff8f85;
}

body { background: var(--night); }
h2 { font-family: var(--font-heading); }

/* Anything that stands for a gesture takes its color from one of these. */
.is-slide { --gesture: var(--slide); }
.is-hold { --gesture: var(--hold); }
.is-vibrato { --gesture: var(--vibrato); }

/* A toast has to fit beside the field. */
.toasts { max-width: 16rem; }

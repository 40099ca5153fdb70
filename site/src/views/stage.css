.stage { position: relative; display: grid; }
.take-over { position: absolute; top: 0.75rem; left: 0.9rem; }

#field {
  --label-width: 3.4rem;
  position: relative;
  container-type: size;
  overflow: hidden;
  background: radial-gradient(110% 130% at 100% 45%, #1a2c4b, #0e1a2c 55%, #0a121e);
  cursor: crosshair;
  touch-action: none;
  -webkit-user-select: none;
  user-select: none;
}

#field > :global(*) { pointer-events: none; }

.line {
  position: absolute;
  inset-inline: 0 var(--label-width);
  height: 1px;
  margin-top: -0.5px;
  background: #9db9e826;
  color: #93a5c0;
  transition: background 0.2s, box-shadow 0.2s, color 0.2s;
}

.line span { position: absolute; left: calc(100% + 0.8rem); font-size: 0.78rem; line-height: 1px; }
.line.tonic { background: #9db9e866; color: var(--hand); font-weight: 600; }
.line.lit { background: #ffc86199; box-shadow: 0 0 12px 1px #ffc86155; color: var(--hold); }
.line.next { background: var(--next); box-shadow: 0 0 0 7px #6ee7b726, 0 0 24px 6px #6ee7b733; color: var(--next); font-weight: 700; }

/* The field is 27 semitones tall, so below this one has less room than a label needs. */
@container (max-height: 26rem) {
  .line.crowded span { display: none; }
}

.loudness {
  position: absolute;
  inset: auto calc(var(--label-width) + 0.2rem) 0.45rem 0.9rem;
  display: flex;
  justify-content: space-between;
  margin: 0;
  color: #8496b1;
  font-size: 0.75rem;
  line-height: 1;
}

.orb { position: absolute; inset-block: 0; }
.orb div { position: absolute; aspect-ratio: 1; border-radius: 50%; translate: -50% -50%; }
.ring { width: 34px; border: 1.5px solid var(--hand); }

.ball {
  background: var(--gesture);
  box-shadow: 0 0 14px 3px var(--gesture), 0 0 70px 22px color-mix(in srgb, var(--gesture) 35%, transparent);
  transition: background 0.15s, box-shadow 0.15s;
}

/* On a narrow screen the oldest part of the trails is cut off, so that vibrato isn't squashed. */
.history {
  position: absolute;
  inset: 0 calc(var(--label-width) + 2%) 0 auto;
  width: max(98% - var(--label-width), 36rem);
}

/* The take's trails are all one color, and its hand is dashed. */
.of-take { --slide: var(--take); --hand: var(--take); stroke-dasharray: 4 5; opacity: 0.8; }

/* Someone who plays with the keys has no pointer to show where a silent hand is. */
.resting { display: none; opacity: 0.6; }
#field:focus-visible .resting { display: block; }
#field:focus-visible { border-radius: 0 0 13px 13px; outline-offset: -2px; }

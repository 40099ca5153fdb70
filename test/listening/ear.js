// Measures captured sound. It shares nothing with the synthesizer.
const ear = (() => {
  // This is 0 if the wave repeats after `lag` samples, and about 1 if it's then unrelated.
  function mismatch(samples, lag) {
    let difference = 0;
    let power = 0;
    for (let i = lag; i < samples.length; i++) {
      difference += (samples[i] - samples[i - lag]) ** 2;
      power += samples[i] ** 2 + samples[i - lag] ** 2;
    }

    return difference / power;
  }

  // The bottom of the dip in mismatch that's nearest to `lag`, to a fraction of a sample.
  function bestLagNear(samples, lag) {
    const [before, here, after] = [-1, 0, 1].map((step) => mismatch(samples, lag + step));
    if (before < here) return bestLagNear(samples, lag - 1);
    if (after < here) return bestLagNear(samples, lag + 1);
    return lag + (before - after) / (2 * (before - 2 * here + after));
  }

  // A pitch is how often the wave repeats, which needn't be its loudest frequency. A wave whose odd
  // harmonics have under a twentieth of its power counts as an octave higher. Silence gives null.
  function hertz(samples, rate) {
    for (let lag = Math.round(rate / 5000); lag < samples.length / 2; lag++) {
      const here = mismatch(samples, lag);
      const isRepeating = here < 0.1 && here < mismatch(samples, lag - 1);
      if (!isRepeating) continue;

      // Several periods can be timed more exactly than one.
      const period = bestLagNear(samples, lag);
      const count = Math.min(Math.ceil(samples.length / 4 / period), 8);
      return (rate * count) / bestLagNear(samples, Math.round(period * count));
    }

    return null;
  }

  // The amplitude of one frequency.
  function strength(samples, rate, frequency) {
    let [x, y] = [0, 0];
    samples.forEach((sample, i) => {
      const faded = sample * Math.sin((Math.PI * i) / samples.length) ** 2;
      x += faded * Math.cos((2 * Math.PI * frequency * i) / rate);
      y += faded * Math.sin((2 * Math.PI * frequency * i) / rate);
    });

    return (4 * Math.hypot(x, y)) / samples.length;
  }

  const peak = (samples) => samples.reduce((most, sample) => Math.max(most, Math.abs(sample)), 0);

  return { hertz, peak, strength };
})();

// The instrument's tone colors.

// Each voice has one resonance that stays put while the pitch moves, as a throat's or a wooden
// body's does. That makes vibrato shimmer.
pub table Voice | label: Str | resonance_hertz: F64 | resonance_decibels: F64 | cutoff_hertz: F64 {
  classic       | "Classic"  | 900.0                | 3.0                     | 3200.0
  glass         | "Glass"    | 2400.0               | 2.0                     | 8000.0
  singer        | "Singer"   | 2900.0               | 11.0                    | 3600.0
  bowed         | "Bowed"    | 1500.0               | 5.0                     | 4200.0
}

// The strength of each harmonic, from the fundamental up.
pub fn Voice.harmonics(self) -> List<F64> {
  match self {
    :classic => [1.0, 0.42, 0.2, 0.09, 0.045, 0.02, 0.01]
    :glass => [1.0, 0.02, 0.07, 0.0, 0.015, 0.0, 0.0, 0.006]
    :singer => [1.0, 0.7, 0.3, 0.05, 0.04, 0.05, 0.04, 0.03, 0.02, 0.015]
    :bowed => List.filled_by(24, index => 1.0 / F64(index + 1))
  }
}

// From F5 up, Singer's second harmonic climbs into its resonance, which would nearly double its
// peaks. Turning it down there spares the other notes from making room for that.
pub fn Voice.trim_decibels(self, pitch: Int) -> F64 {
  if self is :singer { F64(max(pitch - 7700, 0)) * 0.005 } else { 0.0 }
}

// Movements of a hand for other tests to play, each with one pitch for every tick.
import math { tau }
import ./ghost { Ghost }
import ./instrument { Hand, Instrument }
import ./notebook { HeldNote }
import ./scale { Pitch, Scale }

pub fn still(pitch: Pitch, ticks: Size) -> List<Pitch> { List.filled(ticks, pitch) }

pub fn slide(from: Pitch, to: Pitch, ticks: Size) -> List<Pitch> {
  List.filled_by(ticks, tick => Pitch(from + (to - from) * (tick + 1) / ticks))
}

pub fn sway(center: Pitch, width: Int, hertz: F64, ticks: Size) -> List<Pitch> {
  List.filled_by(ticks, tick => {
    offset = F64(width) / 2.0 * (tau * hertz * F64(tick) / 100.0).sin()
    Pitch(center + offset.round().to_int_clamped())
  })
}

// The same movement, by a pointer whose pixels are this many cents apart.
pub fn in_pixels(pitches: [Pitch], cents: Int) -> List<Pitch> {
  pitches.map(pitch => Pitch((pitch + cents / 2) / cents * cents))
}

// The notes that the instrument finds in all that the ghost plays.
pub fn transcribe(take ghost: Ghost, scale: Scale) -> List<HeldNote> {
  var theremin = Instrument(), hands = List<Hand?>()
  while not ghost.is_finished() { hands.push(ghost.next()) }
  hands.push(none)
  hands.flat_map(hand => theremin.play(hand, scale, 100))
}

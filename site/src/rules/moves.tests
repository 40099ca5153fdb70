// Movements of a hand for other tests to play, each with one pitch for every tick.
import math { tau }
import ./scale { Pitch }

pub fn still(pitch: Pitch, ticks: Size) -> List<Pitch> { List.filled(ticks, pitch) }

pub fn slide(from: Pitch, to: Pitch, ticks: Size) -> List<Pitch> {
  List.filled_by(ticks, tick => Pitch(from + (to - from) * (tick + 1) / ticks))
}

pub fn sway(center: Pitch, width: Int, hertz: F64, ticks: Size) -> List<Pitch> {
  List.filled_by(ticks, tick => {
    offset = F64(width) / 2.0 * (tau * hertz * F64(tick) / 100.0).sin()
    Pitch(center + offset.round().to_int_clamped())
  })
}

// Movements of a hand for other tests to play, each with one pitch for every tick.
import math { tau }
import ./instrument { Hand }
import ./pacer { Pacer }
import ./scale { Pitch }

// What a test may draw for a wobble. A rate is in tenths of a hertz.
pub type Center = Int where 5600 <= it <= 8300
pub type Width = Int where 30 <= it <= 150
pub type FastRate = Int where 40 <= it <= 90
pub type Percent = Int where 0 <= it < 100
pub type Opening = press | slide | held_note

// A pixel is 10 cents on the shortest field that the page allows.
pub type Pixel = Int where 1 <= it <= 10

pub fn still(pitch: Pitch, ticks: Size) -> List<Pitch> { List.filled(ticks, pitch) }

pub fn slide(from: Pitch, to: Pitch, ticks: Size) -> List<Pitch> {
  List.filled_by(ticks, tick => Pitch(from + (to - from) * (tick + 1) / ticks))
}

pub fn even_wobble(center: Pitch, width: Int, hertz: F64, ticks: Size) -> List<Pitch> {
  List.filled_by(ticks, tick => {
    offset = F64(width) / 2.0 * (tau * hertz * F64(tick) / 100.0).sin()
    Pitch(center + offset.round().to_int_clamped())
  })
}

// An even wobble that has its own width at each tick. It sets off upward, from this share of a
// round.
pub fn swell(center: Pitch, widths: [Int], hertz: F64, phase: F64) -> List<Pitch> {
  List.filled_by(widths.size, tick => {
    offset = F64(widths[tick]) / 2.0 * (tau * (phase + hertz * F64(tick) / 100.0)).sin()
    Pitch(center + offset.round().to_int_clamped())
  })
}

// A width that changes steadily, and then stays as it is for `stay` ticks.
pub fn ramp(from: Int, to: Int, ticks: Size, stay: Size) -> List<Int> {
  List.filled_by(ticks, tick => from + (to - from) * tick / ticks) + List.filled(stay, to)
}

// The same movement, with a wobble on it.
pub fn with_vibrato(centers: [Pitch], width: Int, hertz: F64) -> List<Pitch> {
  swings = even_wobble(6000, width, hertz, centers.size)
  List.filled_by(centers.size, tick => Pitch(centers[tick] + swings[tick] - 6000))
}

// The same movement, by a pointer whose pixels are this many cents apart.
pub fn in_pixels(pitches: [Pitch], cents: Int) -> List<Pitch> {
  pitches.map(pitch => Pitch((pitch + cents / 2) / cents * cents))
}

// How a movement reaches the page. `pixel` is in cents.
pub data Device { pixel: F64, reports_a_second: Int = 60, frames_a_second: Int = 60 }

// A steady slide, as the rules get it from this pointer and this screen.
pub fn Device.slide(self, from: Pitch, to: Pitch, cents_a_second: Int) -> List<Pitch> {
  var pacer = Pacer(), pitches = List<Pitch>()
  for frame in 0..=(to - from).abs() * @frames_a_second / cents_a_second {
    report = frame * @reports_a_second / @frames_a_second
    moved = F64((to - from).sign() * cents_a_second * report) / F64(@reports_a_second)
    pitch = (((F64(from) + moved) / @pixel).round() * @pixel).round().to_int_clamped()
    hands = pacer.ticks(1000.0 / F64(@frames_a_second), Hand { pitch, loudness: 50 })
    pitches += hands.filter_map(hand => hand?.pitch)
  }

  pitches
}

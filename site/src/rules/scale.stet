// Scales, and where a pitch lies among their notes.
//
// A note is a MIDI number, so middle C is 60. A pitch is in cents, which are hundredths of a
// semitone, so middle C is 6000. Whole numbers keep the rules exact, and nobody can hear one cent.
import json { Json }

pub const semitone = 100

// The ten octaves from C0, which cover all that a person can hear.
pub type Pitch = Int where 1200 <= it <= 13_200

// `tonic` is the lowest of the key's three home notes on the instrument.
pub table Key | label: Str | tonic: Int {
  c           | "C"        | 60
  c_sharp     | "C♯/D♭"    | 61
  d           | "D"        | 62
  e_flat      | "E♭"       | 63
  e           | "E"        | 52
  f           | "F"        | 53
  f_sharp     | "F♯"       | 54
  g           | "G"        | 55
  g_sharp     | "G♯/A♭"    | 56
  a           | "A"        | 57
  b_flat      | "B♭"       | 58
  b           | "B"        | 59
}

pub table Mode     | label: Str         | is_minor: Bool {
  major_pentatonic | "Major pentatonic" | false
  minor_pentatonic | "Minor pentatonic" | true
  major            | "Major"            | false
  minor            | "Minor"            | true
  blues            | "Blues"            | true
  hirajoshi        | "Hirajoshi"        | true
  whole_tone       | "Whole tone"       | false
  chromatic        | "Chromatic"        | false
}

// Whether a mode has the note that's this many semitones above its tonic.
table has_step(mode: Mode, step: Int) -> Bool {
  :major_pentatonic | 0 or 2 or 4 or 7 or 9            => true
  :minor_pentatonic | 0 or 3 or 5 or 7 or 10           => true
  :major            | 0 or 2 or 4 or 5 or 7 or 9 or 11 => true
  :minor            | 0 or 2 or 3 or 5 or 7 or 8 or 10 => true
  :blues            | 0 or 3 or 5 or 6 or 7 or 10      => true
  :hirajoshi        | 0 or 2 or 3 or 7 or 8            => true
  :whole_tone       | 0 or 2 or 4 or 6 or 8 or 10      => true
  :chromatic        | _                                => true
  _                 | _                                => false
}

pub data Scale { key: Key = :c, mode: Mode = :major_pentatonic }
pub Scale is Json

pub fn Scale.has(self, note: Int) -> Bool { has_step(@mode, (note - @key.tonic).floor_mod(12)) }

pub fn Scale.is_home(self, note: Int) -> Bool { (note - @key.tonic) % 12 == 0 }

// The scale's notes on either side of a pitch. A pitch that's right on a note counts as above it.
pub fn Scale.neighbors(self, pitch: Pitch) -> (Int, Int) {
  claim @has(result.0) and @has(result.1)
  claim result.0 * semitone <= pitch < result.1 * semitone
  claim every note in result.0 + 1..result.1 { not @has(note) }
  claim result.1 - result.0 <= 4

  start = pitch / semitone
  proof has_a_note_in_every_four(@mode, @key.tonic, start - 4)
  proof has_a_note_in_every_four(@mode, @key.tonic, start)
  var below = start, above = start + 1
  while not @has(below) {
    invariant start - 4 < below <= start and every note in below + 1..=start { not @has(note) }
    decreases below

    below -= 1
  }

  while not @has(above) {
    invariant start < above <= start + 4 and every note in start + 1..above { not @has(note) }
    decreases start + 4 - above

    above += 1
  }

  proof has_a_note_in_every_four(@mode, @key.tonic, below)
  (below, above)
}

proof fn has_a_note_in_every_four(mode: Mode, tonic: Int, below: Int) {
  claim any note in below + 1..=below + 4 { has_step(mode, (note - tonic).floor_mod(12)) }

  prove has_step(mode, (below + 1 - tonic).floor_mod(12))
    or has_step(mode, (below + 2 - tonic).floor_mod(12))
    or has_step(mode, (below + 3 - tonic).floor_mod(12))
    or has_step(mode, (below + 4 - tonic).floor_mod(12))
}

// Half the gap between the notes on either side of a pitch, in cents.
pub fn Scale.half_gap(self, pitch: Pitch) -> Int {
  claim result * 2 == (@neighbors(pitch).1 - @neighbors(pitch).0) * semitone

  (below, above) = @neighbors(pitch)
  (above - below) * (semitone / 2)
}

// A pitch that's exactly halfway goes to the lower note.
pub fn Scale.nearest(self, pitch: Pitch) -> Int {
  claim @has(result)
  claim (result * semitone - pitch).abs() <= @half_gap(pitch)
  claim every note in 0..128 {
    if @has(note) {
      (result * semitone - pitch).abs() <= (note * semitone - pitch).abs()
    }
  }

  (below, above) = @neighbors(pitch)
  if pitch - below * semitone <= above * semitone - pitch { below } else { above }
}

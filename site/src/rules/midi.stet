// Writes held notes as a Standard MIDI File, one after another, for a music program to open.
import ./notebook { HeldNote }

// MIDI's default tempo is two beats a second, so this makes each of its ticks a millisecond.
const ticks_a_beat = 500
const longest_delay = 0x0FFF_FFFF

const note_on = 0x90
const note_off = 0x80
const velocity = 90
const end_of_track: List<u8> = [0, 0xFF, 0x2F, 0]

pub fn encode(notes: [HeldNote]) -> List<u8> {
  track = track_of(notes)
  var file = List<u8>()

  // The header's six bytes give format 0, one track, and the length of a tick.
  file.extend("MThd")
  file.put_be32(6)
  file.put_be16(0)
  file.put_be16(1)
  file.put_be16(ticks_a_beat)

  file.extend("MTrk")
  file.put_be32(u32(track.size))
  file.extend(track)
  file
}

fn track_of(notes: [HeldNote]) -> List<u8> {
  var track = List<u8>()
  for held in notes {
    track.extend(delay(0) + [note_on, u8(held.note), velocity])
    track.extend(delay(min(held.ms, longest_delay)) + [note_off, u8(held.note), 0])
  }

  track + end_of_track
}

// A delay has seven bits in each byte, and the top bit is set in all but the last.
fn delay(ticks: Size) -> List<u8> {
  var bytes: List<u8> = [u8(ticks % 128)], rest = ticks / 128
  while rest > 0 {
    bytes.insert(0, u8(128 + rest % 128))
    rest /= 128
  }

  bytes
}

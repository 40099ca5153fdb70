import ./instrument { Hand, Instrument }

fn sound_at(pitch: Pitch, correction: Int = 0) -> Sound? {
  Sound { hand: Hand { pitch, loudness: 80 }, correction, gesture: :slide, aim: none }
}

fn Recorder.hear_all(edit self, sounds: [Sound?]) {
  for sound in sounds { @hear(sound, :classic, Scale {}) }
}

fn Recorder.pitches(self) -> List<Int?> { (@so_far?.ticks else []).map(tick => tick?.heard()) }

test "a take begins with its first sound, in that sound's scale, and keeps its last rest" {
  var recorder = Recorder(0)
  recorder.hear(none, :classic, Scale {})
  recorder.keep_time(2000)
  expect recorder.so_far is none

  recorder.hear(sound_at(6540, correction: -6), :glass, Scale { key: :d })
  recorder.hear_all([none])
  recorder.keep_time(2030)
  recorder.hear_all([sound_at(7000)])
  recorder.keep_time(2040)
  recorder.hear_all([none])
  recorder.keep_time(2060)
  expect recorder.pitches() == [6534, none, none, 7000, none, none]
  expect recorder.so_far?.scale == Scale { key: :d }
  expect recorder.so_far?.ticks.filter_map(tick => tick?.voice) == [:glass, :classic]
}

test "a finger that takes over begins a new sound, with no rest" {
  var recorder = Recorder(0)
  recorder.hear_all([sound_at(6540, correction: -140), none, sound_at(7200), sound_at(7200)])
  expect recorder.so_far?.ticks.map(tick => tick?.begins_sound) == [true, true, false]
}

test "a sound that ran ahead of the clock doesn't make the next one late" {
  var recorder = Recorder(0)
  recorder.hear_all([sound_at(6400), sound_at(6401), sound_at(6402)])
  recorder.keep_time(20)
  recorder.hear_all([none, sound_at(7200)])
  expect recorder.pitches() == [6400, 6401, 7200]
}

test "a sound lasts through a stalled frame" {
  var recorder = Recorder(0)
  recorder.hear_all([sound_at(6400)])
  recorder.keep_time(30)
  expect recorder.pitches() == [6400, 6400, 6400]
}

test "a take stops growing at 60 seconds, in a sound or a rest" {
  var recorder = Recorder(0)
  recorder.hear_all([sound_at(6400), each(none, sound_at(6400))])
  recorder.keep_time(59_990)
  expect not recorder.is_full()
  recorder.keep_time(90_000)
  recorder.hear_all([sound_at(6400)])
  expect recorder.is_full() and recorder.so_far?.ms() == 60_000
}

test "a stored take isn't read if it's empty, or if its correction jumps or is too large" {
  tick = `{"pitch": 6540, "loudness": 50, "voice": "classic", "correction": `
  first = tick + `-140, "begins_sound": true}`
  (ticks, is_read) = each(
    ("{first}, {tick}-134}", true),
    ("{first}, {tick}-133}", false),
    ("{first}, null, {tick}-140}", false),
    (tick + `201, "begins_sound": true}`, false),
    ("", false),
  )

  stored = `{"scale": {}, "ticks": [` + ticks + "]}"
  expect (json.try_decode<Take>(stored) is not none) == is_read
}

type Place = Int where 6000 <= it <= 7200
type Ticks = Int where 1 <= it <= 70
data Stretch { place: Place?, ticks: Ticks, voice: Voice, scale: Scale?, forgiveness: u8 }
type Stretches = List<Stretch> where it.size <= 12

test "whatever is played, the take has each tick from the first sound on" (stretches: Stretches) {
  var theremin = Instrument(), recorder = Recorder(0), scale = Scale {}, now_ms = 0
  var played = List<(Int, Int, Int, Voice)?>()
  for stretch in stretches {
    scale = stretch.scale else scale
    for _ in 0..stretch.ticks {
      hand = stretch.place.map(pitch => Hand { pitch, loudness: pitch % 101 })
      _ = theremin.play(hand, scale, stretch.forgiveness % 101)
      now_ms += 10
      recorder.hear(theremin.sound, stretch.voice, scale)
      recorder.keep_time(now_ms)
      if theremin.sound is some(now) {
        played.push((now.hand.pitch, now.heard(), now.hand.loudness, stretch.voice))
      } else if not played.is_empty() {
        played.push(none)
      }
    }
  }

  expect (recorder.so_far is none) == played.is_empty()
  recorded = recorder.so_far else return
  reloaded = json.decode<Take>(json.encode(recorded))
  expect played == reloaded.ticks.map(
    tick => tick.map(it => (Int(it.pitch), it.heard(), Int(it.loudness), it.voice))
  )
}

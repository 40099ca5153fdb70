import ./instrument { Hand }
import ./motion { Gesture }
import ./scale { Pitch }

fn sound_at(pitch: Pitch, correction: Int = 0, gesture: Gesture = :slide) -> Sound? {
  Sound { hand: Hand { pitch, loudness: 80 }, correction, gesture, aim: none }
}

fn trail_of(sounds: [Sound?]) -> Trail {
  var trail = Trail()
  for sound in sounds { trail.record(sound) }
  trail
}

fn pairs(points: [Point]) -> List<(Int, Int)> { points.map(point => (point.x, point.y)) }

test "the two trails differ by the correction, and the heard one changes color without a break" {
  trail =
    trail_of([sound_at(8500), sound_at(8450), sound_at(8450, correction: -5, gesture: :hold(8450))])
  expect trail.hand_lines(:c).map(line => pairs(line)) == [[(598, 50), (599, 100), (600, 100)]]

  strokes = trail.heard_strokes(:c)
  expect strokes.map(stroke => stroke.kind) == [:slide, :hold]
  expect pairs(strokes[1].line) == [(599, 100), (600, 105)]
  expect pairs(strokes[1].glow) == [(599, 50), (600, 55), (600, 155), (599, 150)]
}

test "a silence breaks the line, and a long one takes no more room than a short one" {
  trail = trail_of([sound_at(8500)] + List.filled(1000, none) + [sound_at(8000)])
  expect trail.hand_lines(:c).map(line => pairs(line)) == [[(579, 50)], [(600, 550)]]
}

test "only the last six seconds are kept" {
  expect trail_of(List.filled(700, sound_at(7000))).hand_lines(:c)[0].size == 600
}

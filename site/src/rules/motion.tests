import ./moves { even_wobble, in_pixels, slide, still }

fn gestures(pitches: [Pitch]) -> List<Gesture> {
  var motion = Motion(), found = List<Gesture>()
  for pitch in pitches {
    motion.follow(pitch)
    found.push(motion.gesture)
  }

  found
}

test "a hand that stays put for 0.15 seconds is holding a note" {
  found = gestures(still(6430, 100))
  expect found[..14].all(gesture => gesture is :slide)
  expect found[14..].all(gesture => gesture == :hold(6430))
}

test "a steady slide is never taken for a note" {
  cents_a_second = each(-2400, -150, 150, 300, 1000, 2400)
  expect gestures(slide(7000, 7000 + 2 * cents_a_second, 200)).all(gesture => gesture is :slide)
}

test "a hand that stops is holding a note within 0.15 seconds, however it got there" {
  arrival = in_pixels(slide(each(6200, 6600), 6400, each(5, 40, 100, 133, 200)), each(1, 5, 10))
  found = gestures(arrival + still(6400, 14))
  expect found.last() is some(:hold(center)) and (center - 6400).abs() <= 20
}

test "a hand that drifts by under a semitone a second is still tuned" {
  expect gestures(slide(6400, 6490, 100))[30..].all(gesture => gesture is :hold(_))
}

test "a wobble is vibrato, and its center and width are found" {
  (width, hertz) = (each(30, 80, 160, 290), each(3.0, 4.3, 5.5, 8.0))
  for gesture in gestures(even_wobble(6430, width, hertz, 200))[60..] {
    :vibrato(center, found_width) = gesture else panic("this should be vibrato")
    expect (center - 6430).abs() <= 3
    expect (found_width - width).abs() <= 1 + width / 25
  }
}

test "swoops that are too wide or too slow for vibrato are slides" {
  (width, hertz) = each((500, 4.0), (280, 1.5), (1200, 1.0))
  expect gestures(even_wobble(7000, width, hertz, 300)).all(gesture => gesture is :slide)
}

test "a held note isn't let go when vibrato begins or ends" {
  (width, hertz) = (each(40, 120, 280), each(3.0, 5.0, 7.0))
  found = gestures(still(6430, 30) + even_wobble(6430, width, hertz, 100) + still(6430, 50))
  expect found[14..].all(gesture => gesture.center() == 6430)
  expect found[120] is :vibrato(_, _)
  expect found.last() == :hold(6430)
}

test "a quick tune on two neighboring notes isn't vibrato" {
  up_and_down = still(6000, 25) + slide(6000, 6200, 5) + still(6200, 25) + slide(6200, 6000, 5)
  found = gestures(up_and_down + up_and_down + up_and_down)
  expect not found.any(gesture => gesture is :vibrato(_, _))
  expect found[144] == :hold(6000) and found[174] == :hold(6200)
}

test "sliding out of vibrato is noticed within a tenth of a second" {
  found = gestures(even_wobble(6400, 80, 5.0, 100) + slide(6400, 7400, 50))
  expect found[109..].all(gesture => gesture is :slide)
}

type Rest = Int where 20 <= it <= 60
type Move = Int where 1 <= it <= 20
type Step = Int where 100 <= it <= 300

test "a tune that rests on each note is never a slow wobble" (rest: Rest, move: Move, step: Step) {
  high = Pitch(6400 + step)
  up_and_down =
    still(6400, rest) + slide(6400, high, move) + still(high, rest) + slide(high, 6400, move)
  found = gestures(in_pixels(up_and_down + up_and_down + up_and_down, 5))
  expect not found.any(gesture => gesture is :vibrato(_, _))
}

test "a rest counts as one though the hand trembles by a pixel" {
  up_and_down = even_wobble(6400, 6, 10.0, 25)
    + slide(6400, 6500, 5)
    + even_wobble(6500, 6, 10.0, 25)
    + slide(6500, 6400, 5)
  found = gestures(up_and_down + up_and_down + up_and_down)
  expect not found.any(gesture => gesture is :vibrato(_, _))
}

test "a slow wobble is vibrato down to 1.2 a second, from 20 cents to just under a whole tone" {
  (width, hertz) = each((100, 1.2), (198, 1.5), (20, 1.5))
  expect gestures(even_wobble(6430, width, hertz, 400))[200..]
    .all(gesture => gesture is :vibrato(_, _))
}

test "a slow wobble is never vibrato below 1.2 a second, under 20 cents or a whole tone wide" {
  (width, hertz) = each((100, 1.15), (200, 1.5), (18, 1.5))
  expect not gestures(even_wobble(6430, width, hertz, 400))
    .any(gesture => gesture is :vibrato(_, _))
}

test "a hand that steps out of a slow wobble to the next note is soon holding it" {
  (width, ticks) = (each(40, 150), each(250, 267, 283, 300))
  swings = even_wobble(6400, width, 1.5, ticks)
  found = gestures(swings + slide(swings[ticks - 1], 6500, 5) + still(6500, 20))
  expect found.last() == :hold(6500)
}

test "a hand that stops anywhere in a slow wobble is holding a note within 0.3 seconds" {
  (width, ticks) = (each(40, 80, 150), each(250, 259, 267, 275, 283))
  swings = even_wobble(6400, width, 1.5, ticks)
  found = gestures(swings + still(swings[ticks - 1], 30))
  expect found.last() is some(:hold(center)) and (center - swings[ticks - 1]).abs() <= 8
}

test "a glide out of a held note or a fast vibrato is a slide after a quarter of a second" {
  before = each(still(6400, 100), even_wobble(6400, 120, 5.0, 96))
  from = before[before.size - 1]
  expect gestures(before + slide(from, from + 50, 25)).last() == :slide
}

test "a glide after a dip, one slow swing or a two-note tune is a slide after a quarter of a second" {
  two_notes = still(6500, 25) + slide(6500, 6400, 5) + still(6400, 25)
  before = each(
    still(6400, 100) + still(6399, 1),
    still(6550, 100) + slide(6550, 6400, 30),
    two_notes + slide(6400, 6500, 5) + two_notes,
  )

  from = before[before.size - 1]
  found = gestures(before + slide(from, from + 150, 30))
  expect found[before.size + 24..].all(gesture => gesture is :slide)
}

test "a glide across a slow wobble is a slide after 0.4 seconds" {
  expect gestures(even_wobble(6400, 150, 1.5, 251) + slide(6325, 6445, 40)).last() == :slide
}

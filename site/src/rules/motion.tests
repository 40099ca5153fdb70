import ./moves { slide, still, sway }

fn gestures(pitches: [Pitch]) -> List<Gesture> {
  var motion = Motion(), found = List<Gesture>()
  for pitch in pitches {
    motion.follow(pitch)
    found.push(motion.gesture)
  }

  found
}

test "a hand that stays put for 0.15 seconds is holding a note" {
  found = gestures(still(6430, 100))
  expect found[..14].all(gesture => gesture is :slide)
  expect found[14..].all(gesture => gesture == :hold(6430))
}

test "a steady slide is never taken for a note" {
  cents_a_second = each(-2400, -150, 150, 300, 1000, 2400)
  expect gestures(slide(7000, 7000 + 2 * cents_a_second, 200)).all(gesture => gesture is :slide)
}

test "a wobble is vibrato, and its center and width are found" {
  (width, hertz) = (each(30, 80, 160, 290), each(3.0, 4.3, 5.5, 8.0))
  for gesture in gestures(sway(6430, width, hertz, 200))[60..] {
    :vibrato(center, found_width) = gesture else panic("this should be vibrato")
    expect (center - 6430).abs() <= 3
    expect (found_width - width).abs() <= 1 + width / 25
  }
}

test "swoops that are too wide or too slow for vibrato are slides" {
  (width, hertz) = each((500, 4.0), (280, 1.5), (1200, 1.0))
  expect gestures(sway(7000, width, hertz, 300)).all(gesture => gesture is :slide)
}

test "a held note isn't let go when vibrato begins or ends" {
  (width, hertz) = (each(40, 120, 280), each(3.0, 5.0, 7.0))
  found = gestures(still(6430, 30) + sway(6430, width, hertz, 100) + still(6430, 50))
  expect found[14..].all(gesture => gesture.center() == 6430)
  expect found[120] is :vibrato(_, _)
  expect found.last() == :hold(6430)
}

test "a quick tune on two neighboring notes isn't vibrato" {
  up_and_down = still(6000, 25) + slide(6000, 6200, 5) + still(6200, 25) + slide(6200, 6000, 5)
  found = gestures(up_and_down + up_and_down + up_and_down)
  expect not found.any(gesture => gesture is :vibrato(_, _))
  expect found[144] == :hold(6000) and found[174] == :hold(6200)
}

test "sliding out of vibrato is noticed within a tenth of a second" {
  found = gestures(sway(6400, 80, 5.0, 100) + slide(6400, 7400, 50))
  expect found[109..].all(gesture => gesture is :slide)
}

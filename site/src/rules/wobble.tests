import ./moves { still }

// The claim about fast slides relies on this. A sine wave's crests would stay within 5 cents for
// about 8, 18 and 4 ticks.
test "a stay is a rest once it has outlasted any smooth crest" {
  (period, width, ticks) = each((60, 120, 16), (80, 40, 40), (31, 150, 15))
  for stay in [ticks - 1, ticks] {
    pitches = still(6380, 1) + still(6400, stay) + still(6380, 1)
    expect end_of_last_rest(pitches, period, width) == if stay == ticks { stay } else { none }
  }
}

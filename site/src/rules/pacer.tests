import ./scale { Pitch }

fn frame(edit pacer: Pacer, elapsed_ms: F64, pitch: Pitch) -> List<Int> {
  pacer.ticks(elapsed_ms, Hand { pitch, loudness: 50 })
    .filter_map(hand => hand.map(it => Int(it.pitch)))
}

test "a steady slide stays steady when the frames are uneven" {
  var pacer = Pacer()
  expect frame(edit pacer, 10.0, 6010) == [6010]
  expect frame(edit pacer, 25.0, 6035) == [6020, 6030]
  expect frame(edit pacer, 4.0, 6039) == []
  expect frame(edit pacer, 0.0, 6039) == []
  expect frame(edit pacer, 16.0, 6055) == [6040, 6050]
}

test "a long stall counts as a tenth of a second" {
  var pacer = Pacer()
  expect frame(edit pacer, 60_000.0, 6000).size == 10
}

test "a hand that lands somewhere new doesn't slide there" {
  var pacer = Pacer()
  _ = frame(edit pacer, 20.0, 6000)
  expect pacer.ticks(20.0, none) == [none, none]
  expect frame(edit pacer, 20.0, 7000) == [7000, 7000]
}

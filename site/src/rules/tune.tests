import ./field
import ./outcome { recite }

test "each tune fits its own scale, and has a length for every note" {
  for tune in Tune.all {
    expect tune.notes(Scale { mode: tune.mode }) == steps_of(tune).map(step => 72 + step)
    expect beats_of(tune).size == steps_of(tune).size
  }
}

test "in every scale, a demonstration misses each note and the instrument still finds the tune" (
  tune: Tune,
  scale: Scale,
) {
  found = recite(tune.demonstration(scale), scale).notes
  expect found.map(held => Int(held.note)) == tune.notes(scale)
  expect found.all(held => held.miss.abs() >= 10 and field.notes(scale).has(held.note))
}

fn names(scale: Scale) -> Text {
  notes = List.filled_by(12, step => scale.key.tonic + step).filter(note => scale.has(note))
  notes.map(note => name(scale, note)).join(" ")
}

test "scales are spelled as their key signatures have them" {
  expect names(Scale { key: :f, mode: :major }) == "F3 G3 A3 B♭3 C4 D4 E4"
  expect names(Scale { key: :b, mode: :major }) == "B3 C♯4 D♯4 E4 F♯4 G♯4 A♯4"
  expect names(Scale { key: :c, mode: :minor }) == "C4 D4 E♭4 F4 G4 A♭4 B♭4"
  expect names(Scale { key: :c_sharp, mode: :major }) == "D♭4 E♭4 F4 G♭4 A♭4 B♭4 C5"
  expect names(Scale { key: :c_sharp, mode: :minor }) == "C♯4 D♯4 E4 F♯4 G♯4 A4 B4"
}

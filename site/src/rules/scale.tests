fn octave_of(key: Key, mode: Mode) -> List<Int> {
  List.filled_by(12, step => key.tonic + step).filter(note => Scale { key, mode }.has(note))
}

test "each mode has the notes that a musician would expect" {
  expect octave_of(:c, :major_pentatonic) == [60, 62, 64, 67, 69]
  expect octave_of(:a, :minor_pentatonic) == [57, 60, 62, 64, 67]
  expect octave_of(:d, :major) == [62, 64, 66, 67, 69, 71, 73]
  expect octave_of(:a, :minor) == [57, 59, 60, 62, 64, 65, 67]
  expect octave_of(:e, :blues) == [52, 55, 57, 58, 59, 62]
  expect octave_of(:a, :hirajoshi) == [57, 59, 60, 64, 65]
  expect octave_of(:c, :whole_tone) == [60, 62, 64, 66, 68, 70]
  expect octave_of(:f, :chromatic).size == 12
}

test "the keys rise by semitones from C" {
  expect Key.all.map(key => key.tonic % 12) == [0, 1, 2, 3, 4, 5, 6, 7, 8, 9, 10, 11]
}

test "the gap depends on where the pitch is" {
  major = Scale { mode: :major }
  expect major.half_gap(6399) == 100
  expect major.half_gap(6400) == 50
  expect Scale {}.half_gap(6400) == 150
}

test "the nearest note may be in the next octave, and a tie goes down" {
  expect Scale {}.nearest(7051) == 72
  expect Scale {}.nearest(7050) == 69
  expect Scale {}.nearest(5840) == 57
}

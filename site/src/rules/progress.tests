import ./instrument { Hand, Instrument }
import ./moves { even_wobble, still }
import ./scale { Pitch, Scale }

// `final` has the notes that can't be taken back any more, and `furthest` is the most that the
// lesson has counted.
data Pupil {
  tune: List<Int>,
  scale: Scale = Scale { mode: :major },
  theremin: Instrument = Instrument(),
  progress: Progress = Progress(),
  final: List<HeldNote> = [],
  furthest: Int = 0,
}

fn Pupil.play(edit self, pitches: [Pitch]) {
  for pitch in pitches { @play_tick(Hand { pitch, loudness: 50 }) }
}

fn Pupil.play_tick(edit self, hand: Hand?) {
  final = @theremin.play(hand, @scale, 100)
  @progress.follow(@tune, final, @theremin.scribe.drafts.notes())
  @final += final
  @furthest = max(@furthest, @progress.played)
}

test "a slow wobble counts once in a lesson, though it was written before it was recognized" {
  var pupil = Pupil { tune: [64, 64], scale: Scale {} }
  pupil.play(still(6420, each(0, 100)))
  pupil.play(even_wobble(6420, each(30, 40, 50, 60, 150), each(1.5, 2.0), 200))
  pupil.play_tick(none)
  expect pupil.furthest == 1
}

// These wobbles are slow and narrow, and near halfway, so that their crests get written.
type Center = Int where 6440 <= it <= 6460
type Width = Int where 20 <= it <= 50
type TenthsOfHertz = Int where 12 <= it <= 16
type Place = Int where 6200 <= it <= 6700
type Move = wobble(Center, Width, TenthsOfHertz) | rest(Place)
type Moves = List<Move> where it.size <= 5
type EOrF = Int where 64 <= it <= 65

test "a lesson has always got as far as the notes on the staff take it" (
  tune: List<EOrF>,
  moves: Moves,
) {
  pitches = moves.flat_map(move => match move {
    :wobble(center, width, rate) => even_wobble(center, width, F64(rate) / 10.0, 200)
    :rest(place) => still(place, 50)
  })

  var pupil = Pupil { tune: tune.map(note => Int(note)) }
  for pitch in pitches {
    pupil.play([pitch])
    var matched = 0
    for held in pupil.final + pupil.theremin.scribe.drafts.notes() {
      if matched < tune.size and tune[matched] == held.note { matched += 1 }
    }

    expect pupil.progress.played == matched
  }
}

test "a note from before starting over doesn't count again" {
  var pupil = Pupil { tune: [64, 65] }
  pupil.play(still(6400, 50))
  expect pupil.progress.played == 1
  pupil.progress.start_over()
  pupil.play(still(6400, 50) + still(6700, 50))
  expect pupil.progress.played == 0
  pupil.play(still(6400, 50))
  expect pupil.progress.played == 1
}

test "a note still counts once the tune has moved to another key" {
  var pupil = Pupil { tune: [64, 65] }
  pupil.play(still(6400, 50))
  pupil.tune = [66, 67]
  pupil.play(still(6700, 50))
  expect pupil.progress.played == 2
}

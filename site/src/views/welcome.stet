// What the field shows until something has been played.
import ../rules/ghost { Ghost, Move }
import ../rules/instrument { Instrument }
import ../rules/scale { Scale, semitone }
import ../rules/trail { Trail }
import ../rules/tune { Tune }
import ../state/playing
import ../state/settings
import ./recital_button { RecitalButton }
import ./trails { Trails }

pub view Welcome() {
  live example = example_trail(settings.scale)

  <div class="welcome">
    <div class="example">
      <Trails shown={@example}/>
      <p class="is-hold">"A held note is eased into tune"</p>
      <p class="is-slide">"A slide is left alone"</p>
      <p class="is-vibrato">"Vibrato keeps its width"</p>
    </div>
    <div class="invitation">
      <h2>"Press anywhere, and glide."</h2>
      <p>
        "Up is higher, and right is louder."
        <small class="touch-hint">"Tap once first, to allow sound."</small>
      </p>
      <RecitalButton
        class="primary"
        piece={:tune}
        label="Hear it play"
        on.start={playing.start_recital(:tune, Tune.amazing_grace.demonstration(settings.scale))}
      />
    </div>
  </div>
}

// This is played on a real instrument, so the picture can't promise what the rules don't do.
fn example_trail(scale: Scale) -> Trail {
  low = scale.nearest((scale.key.tonic + 4) * semitone)
  high = scale.key.tonic + 12
  var ghost = Ghost([
    Move { note: low, miss: tune.cents_missed(scale, low, 70), ms: 1900 },
    Move {
      note: high,
      miss: tune.cents_missed(scale, high, -80),
      ms: 3900,
      slide_ms: 1200,
      has_vibrato: true,
    },
  ])

  var theremin = Instrument(), played = Trail()
  while not ghost.is_finished() {
    _ = theremin.play(ghost.next(), scale, 100)
    played.record(theremin.sound)
  }

  played
}

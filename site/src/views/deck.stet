// The take's controls.
import icons { Icon }
import widgets/toasts
import ../audio/sound_file
import ../rules/recorder { Take }
import ../state/playing
import ../state/recording
import ../state/replay
import ../state/takes

action save_sound(source: Take) {
  skip if running

  if await sound_file.make(source) is some(file) {
    Files.download(file)
  } else {
    toasts.show("This browser couldn't make the sound file.", kind: :error)
  }
}

pub view Deck() {
  <section class="deck" aria-label="Take">
    <div class="buttons">
      <button class="small" class.recording={recording.is_on} on.click={playing.record_or_stop()}>
        if recording.is_on {
          <Icon name={icons.square}/>"Stop"
        } else {
          <Icon name={icons.circle}/>"Record"
        }
      </button>
      <button
        class="small"
        class.replaying={replay.is_on}
        disabled={takes.current is none}
        on.click={playing.play_take_or_stop()}
      >
        if replay.is_on {
          <Icon name={icons.square}/>"Stop"
        } else {
          <Icon name={icons.play}/>"Play take"
        }
      </button>
      <label>
        <input
          type="checkbox"
          role="switch"
          checked={replay.loops}
          on.change={replay.set_loops(checked)}
        />
        "Loop"
      </label>
      <button
        class="small"
        disabled={takes.current is none}
        aria-busy={save_sound.running}
        on.click={if takes.current is some(current) { save_sound(current) }}
      >
        <Icon name={icons.download}/>"Save sound"
      </button>
    </div>
    <Status/>
    if takes.is_unsaved {
      <p class="warning" role="alert">
        "This browser couldn't store the take. It's kept for this visit."
      </p>
    }
  </section>
}

// The time is outside the status, or a screen reader would read out each tenth of a second.
view Status() {
  <p class="state" class.recording={recording.is_on}>
    <span role="status">
      if recording.ms_so_far is not none {
        "Recording"
      } else if recording.is_on {
        "Waiting for your sound…"
      } else if takes.current is some(current) {
        {describe(current)}
      } else {
        "No take yet."
      }
    </span>
    if recording.ms_so_far is some(ms) { " "<span role="timer">{seconds(ms)}</span> }
  </p>
}

fn describe(shown: Take) -> Text {
  "{seconds(shown.ms())} in {shown.scale.key.label} {shown.scale.mode.label.lower_ascii()}"
}

fn seconds(ms: Int) -> Text {
  tenths = (ms + 50) / 100
  "{tenths / 10}.{tenths % 10} seconds"
}

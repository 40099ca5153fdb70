// The take's controls.
import icons { Icon }
import ../rules/recorder { Take }
import ../state/notices { Obstacle }
import ../state/playing
import ../state/recording
import ../state/replay
import ../state/saving
import ../state/takes
import ./stage
import ./tappable { Tappable }

pub view Deck() {
  <section class="deck" aria-label="Take">
    <div
      class="buttons"
      data-obstacle={Obstacle.take_controls}
      on.mousedown.prevent={stage.focus_field()}
    >
      <DeckButton class.recording={recording.is_on} on.press={playing.record_or_stop()}>
        if recording.is_on {
          <Icon name={icons.square}/>"Stop"
        } else {
          <Icon name={icons.circle}/>"Record"
        }
      </DeckButton>
      <DeckButton
        class.replaying={replay.is_on}
        disabled={takes.current is none}
        on.press={playing.play_take_or_stop()}
      >
        if replay.is_on {
          <Icon name={icons.square}/>"Stop"
        } else {
          <Icon name={icons.play}/>"Play take"
        }
      </DeckButton>
      <DeckSwitch label="Loop" is_on={replay.loops} on.flip={replay.set_loops(value)}/>
      <DeckSwitch label="Unaided" is_on={replay.is_unaided} on.flip={replay.set_unaided(value)}/>
      <DeckButton
        disabled={takes.current is none}
        aria-busy={saving.is_busy}
        on.press={saving.save_sound()}
      >
        <Icon name={icons.download}/>"Save sound"
      </DeckButton>
      <Status/>
    </div>
    if takes.is_unsaved {
      <p class="warning" role="alert">
        "This browser couldn't store the take. It's kept for this visit."
      </p>
    }
  </section>
}

view DeckButton(children: view(), on.press, disabled: Bool = false, ...button) {
  <Tappable on.tap={if not disabled { on.press() }}>
    <button class="small" disabled={disabled} on.click={on.press()} ...>children()</button>
  </Tappable>
}

view DeckSwitch(label: Str, is_on: Bool, on.flip: Bool) {
  <Tappable class="switch" on.tap={on.flip(not is_on)}>
    <label>
      <input type="checkbox" role="switch" checked={is_on} on.change={on.flip(checked)}/>
      {label}
    </label>
  </Tappable>
}

// The time is outside the status, or a screen reader would read out each tenth of a second.
view Status() {
  <p class="state" class.recording={recording.is_on}>
    <span role="status">
      if recording.ms_so_far is not none {
        "Recording"
      } else if recording.is_on {
        "Waiting for your sound…"
      } else if takes.current is some(current) {
        {describe(current)}
      } else {
        "No take yet."
      }
    </span>
    if recording.ms_so_far is some(ms) { " "<span role="timer">{seconds(ms)}</span> }
  </p>
}

fn describe(shown: Take) -> Text {
  "{seconds(shown.ms())} in {shown.scale.key.label} {shown.scale.mode.label.lower_ascii()}"
}

fn seconds(ms: Int) -> Text {
  tenths = (ms + 50) / 100
  "{tenths / 10}.{tenths % 10} seconds"
}

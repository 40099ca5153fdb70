// The take's controls.
import browser
import icons { Icon }
import ../rules/recorder { Take }
import ../state/notices { Obstacle }
import ../state/playing
import ../state/recording
import ../state/replay
import ../state/saving
import ../state/takes
import ../state/taps

// The field would let go of its keys if a click took the focus, and would no longer hear R.
fn focus_field() {
  document.element("div#field").focus(focus_visible: false, prevent_scroll: true)
}

pub view Deck() {
  <section class="deck" aria-label="Take">
    // A control that heard the moves itself would capture the mouse, and be clicked from anywhere.
    <div
      class="buttons"
      data-obstacle={Obstacle.take_controls}
      on.mousedown.prevent={focus_field()}
      on.pointermove={taps.follow(event)}
      on.pointercancel={taps.cancel(event)}
      on.touchend={
        if taps.take_lift() {
          event.prevent_default()
          focus_field()
        }
      }
    >
      <DeckButton class.recording={recording.is_on} on.press={playing.record_or_stop()}>
        if recording.is_on {
          <Icon name={icons.square}/>"Stop"
        } else {
          <Icon name={icons.circle}/>"Record"
        }
      </DeckButton>
      <DeckButton
        class.replaying={replay.is_on}
        disabled={takes.current is none}
        on.press={playing.play_take_or_stop()}
      >
        if replay.is_on {
          <Icon name={icons.square}/>"Stop"
        } else {
          <Icon name={icons.play}/>"Play take"
        }
      </DeckButton>
      <DeckSwitch label="Loop" is_on={replay.loops} on.flip={replay.set_loops(value)}/>
      <DeckSwitch label="Unaided" is_on={replay.is_unaided} on.flip={replay.set_unaided(value)}/>
      <DeckButton
        disabled={takes.current is none}
        aria-busy={saving.is_busy}
        on.press={saving.save_sound()}
      >
        <Icon name={icons.download}/>"Save sound"
      </DeckButton>
      <Status/>
    </div>
    if takes.is_unsaved {
      <p class="warning" role="alert">
        "This browser couldn't store the take. It's kept for this visit."
      </p>
    }
  </section>
}

view DeckButton(children: view(), on.press, disabled: Bool = false, ...button) {
  <button
    class="small"
    disabled={disabled}
    on.click={on.press()}
    on.pointerdown={taps.begin(event)}
    on.pointerup={if taps.finish(event) and not disabled { on.press() }}
    ...
  >
    children()
  </button>
}

view DeckSwitch(label: Str, is_on: Bool, on.flip: Bool) {
  <label
    on.pointerdown={taps.begin(event)}
    on.pointerup={if taps.finish(event) { on.flip(not is_on) }}
  >
    <input type="checkbox" role="switch" checked={is_on} on.change={on.flip(checked)}/>
    {label}
  </label>
}

// The time is outside the status, or a screen reader would read out each tenth of a second.
view Status() {
  <p class="state" class.recording={recording.is_on}>
    <span role="status">
      if recording.ms_so_far is not none {
        "Recording"
      } else if recording.is_on {
        "Waiting for your sound…"
      } else if takes.current is some(current) {
        {describe(current)}
      } else {
        "No take yet."
      }
    </span>
    if recording.ms_so_far is some(ms) { " "<span role="timer">{seconds(ms)}</span> }
  </p>
}

fn describe(shown: Take) -> Text {
  "{seconds(shown.ms())} in {shown.scale.key.label} {shown.scale.mode.label.lower_ascii()}"
}

fn seconds(ms: Int) -> Text {
  tenths = (ms + 50) / 100
  "{tenths / 10}.{tenths % 10} seconds"
}

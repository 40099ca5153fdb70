// The field that's played on, with a line for each note of the scale.
import browser
import ../rules/field
import ../rules/instrument { Sound }
import ../rules/spelling
import ../state/hand
import ../state/lesson
import ../state/notices { Obstacle }
import ../state/playing
import ../state/replay
import ../state/settings
import ./keys
import ./trails { Trails }
import ./tunes { Prompt }
import ./welcome { Welcome }

live spaced_notes = field.spaced_notes(settings.scale, lesson.next_note)

fn press(event: PointerEvent) {
  if event.button != 0 { return }
  playing.get_ready()
  hand.press(event)
}

// A phone counts a touch as permission for sound only when the finger lifts.
fn release(event: PointerEvent) {
  playing.wake_speaker()
  hand.release(event)
}

// The field would let go of its keys if a control took the focus, and would no longer hear R.
pub fn focus_field() {
  document.element("div#field").focus(focus_visible: false, prevent_scroll: true)
}

pub view Stage() {
  <div class="stage">
    <Field/>
    if playing.history.is_empty() and replay.history.is_empty() and lesson.chosen is none {
      <Welcome/>
    }
    if playing.is_ghost_playing {
      <button class="take-over small" on.click={playing.stop_recital()}>
        "Stop and take over"
      </button>
    } else if lesson.chosen is not none {
      <Prompt/>
    }
  </div>
}

view Field() {
  <div
    id="field"
    data-obstacle={Obstacle.field}
    role="application"
    aria-label="Playing field"
    aria-describedby="keys"
    tabindex="0"
    on.keydown={keys.press(event)}
    on.keyup={keys.release(event)}
    on.blur={hand.release_keys()}
    on.pointerdown={press(event)}
    on.pointermove={hand.move(event)}
    on.pointerup={release(event)}
    on.pointercancel={hand.release(event)}
    on.pointerleave={hand.leave()}
    on.contextmenu={event.prevent_default()}
  >
    for note in field.notes(settings.scale) { <NoteLine note={note}/> }
    <p class="loudness" aria-hidden="true"><span>"← softer"</span><span>"louder →"</span></p>
    if not replay.history.is_empty() {
      <div class="history of-take"><Trails shown={replay.history}/></div>
    }
    <div class="history"><Trails shown={playing.history}/></div>
    if playing.sound is some(sound) { <Orb sound={sound}/> } else { <RestingRing/> }
  </div>
}

view NoteLine(note: Int) {
  <div
    class="line"
    class.tonic={settings.scale.is_home(note)}
    class.crowded={not @spaced_notes.has(note)}
    class.next={lesson.next_note == note and not playing.is_ghost_playing}
    class.lit={playing.sound?.aim?.note == note}
    style.top="{field.percent_down(settings.scale.key, note * 100)}%"
  >
    <span>{spelling.name(settings.scale, note)}</span>
  </div>
}

// A ring marks the hand, and a glowing ball marks the pitch that's heard.
view Orb(sound: Sound) {
  key = settings.scale.key

  <div class="orb is-{sound.gesture.kind().name}" style.left="{sound.hand.loudness}%">
    <div
      class="ball"
      style.top="{field.percent_down(key, sound.heard())}%"
      style.width="{10 + sound.hand.loudness / 8}px"
    ></div>
    <div class="ring" style.top="{field.percent_down(key, sound.hand.pitch)}%"></div>
  </div>
}

view RestingRing() {
  <div class="orb resting" style.left="{hand.position.across * 100.0}%">
    <div class="ring" style.top="{hand.position.down * 100.0}%"></div>
  </div>
}

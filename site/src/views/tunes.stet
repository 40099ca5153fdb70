// The panel for learning a tune.
import icons { Icon }
import ../rules/spelling
import ../rules/tune { Tune }
import ../state/lesson
import ../state/playing
import ../state/settings
import ./recital_button { RecitalButton }

fn choose(name: Str) {
  playing.stop_recital()
  lesson.choose(Tune.from_name(name))
}

// On a phone, this panel is far below the field.
fn listen(tune: Tune) {
  playing.start_recital(:tune, tune.demonstration(settings.scale))
  Window.scroll_into_view("field")
}

pub view Tunes() {
  <div class="tunes">
    <label>
      "Learn a tune"
      <select value={lesson.chosen?.name else ""} on.change={choose(value)}>
        <option value="">"None, just play"</option>
        for tune in Tune.all { <option value={tune.name}>{tune.title}</option> }
      </select>
    </label>
    if lesson.chosen is some(tune) {
      <Lesson tune={tune}/>
    } else {
      <p class="muted">"Pick one, and the field lights up each note in turn."</p>
    }
  </div>
}

view Lesson(tune: Tune) {
  <progress
    aria-label="Notes played"
    max={lesson.notes.size}
    value={lesson.notes_played}
  ></progress>
  <div class="row">
    <RecitalButton class="small" piece={:tune} label="Listen" on.start={listen(tune)}/>
    <button class="ghost small" disabled={lesson.notes_played == 0} on.click={lesson.start_over()}>
      <Icon name={icons.rotate_ccw}/>"Start over"
    </button>
  </div>
}

// This goes on the field, which is where the player is looking.
pub view Prompt() {
  <p class="prompt" role="status">
    if lesson.next_note is some(note) {
      "Note {lesson.notes_played + 1} of {lesson.notes.size}: "
      if lesson.notes.get(lesson.notes_played - 1) == note { "lift, then " }
      "hold {spelling.name(settings.scale, note)}"
    } else {
      "Bravo! You played it all."
    }
  </p>
}

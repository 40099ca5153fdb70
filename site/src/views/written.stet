// The written list of held notes.
import icons { Icon }
import ../rules/notebook { HeldNote }
import ../rules/spelling
import ../state/notes
import ../state/playing
import ../state/settings
import ./staff { NoteSymbol, Staff }

live hidden_count = notes.book.count_outside(settings.scale)

// The note that's sounding now.
live current: Int? = if playing.is_holding { playing.written.size - 1 } else { none }

task show_newest_note {
  restart on playing.written.size, @current

  await next_draw()
  Window.scroll("notes", playing.written.size * staff.note_width, 0)
}

pub view Written() {
  <section class="written" aria-label="Held notes" tabindex="-1">
    <header>
      <h2>"Held notes"</h2>
      <p class="summary">{summary(playing.written.size, @hidden_count)}</p>
      <div class="buttons">
        <button class="ghost small" disabled={notes.book.is_empty()} on.click={notes.clear()}>
          <Icon name={icons.eraser}/>"Clear"
        </button>
      </div>
    </header>
    <div class="paper">
      <Staff/>
      <ol id="notes" tabindex="0" aria-label="Notes, from the oldest">
        for i, held in playing.written key i {
          <WrittenNote held={held} is_current={@current == i}/>
        }
      </ol>
    </div>
  </section>
}

fn summary(shown: Int, hidden: Int) -> Text {
  count = shown.with_noun("note", "notes")
  if hidden > 0 { return "{count}, and {hidden} hidden outside this scale" }
  if shown == 0 { "Rest on a note, and it's written here." } else { count }
}

view WrittenNote(held: HeldNote, is_current: Bool) {
  <li class.current={is_current}>
    <NoteSymbol held={held} spelled={spelling.spell(settings.scale, held.note)}/>
    <b>{spelling.name(settings.scale, held.note)}</b>
  </li>
}

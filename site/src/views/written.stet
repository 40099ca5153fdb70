// The written list of held notes.
import browser
import icons { Icon }
import ../rules/ghost { Ghost }
import ../rules/midi
import ../rules/notebook { HeldNote }
import ../rules/spelling
import ../state/notes
import ../state/notices
import ../state/playing
import ../state/settings
import ./recital_button { RecitalButton }
import ./staff { NoteSymbol, Staff }

live hidden_count = playing.all_notes.count_outside(settings.scale)

live recited = playing.place_in(:written_notes)

// The note that's sounding now.
live current: Int? = if playing.is_holding { playing.written.size - 1 } else { @recited }

// Only the list is scrolled. Scrolling the page would move the field under the player's hand.
task follow_notes {
  restart on playing.written.size, @current

  await next_draw()
  leftmost = (@recited else playing.written.size) - 3
  Window.scroll("notes", max(leftmost, 0) * staff.note_width, 0)
}

action copy_names() {
  skip if running

  names = playing.written.map(held => spelling.name(settings.scale, held.note))
  if await Clipboard.write(names.join(" ")) {
    notices.show(:written_notes, "Note names copied", :success)
  } else {
    notices.show(:written_notes, "This browser wouldn't copy them.", :error)
  }
}

fn save_midi() {
  bytes = Uint8Array(midi.encode(playing.written))
  Files.download(File([bytes], "theremin.mid", type: "audio/midi"))
}

pub view Written() {
  <section class="written" aria-label="Held notes" tabindex="-1">
    <header>
      <h2>"Held notes"</h2>
      <p class="summary">
        <span class="count">{summary(playing.written.size, @hidden_count)}</span>
        if playing.all_notes.is_full() {
          " "<span class="full">"The list is full, so each new note drops the oldest."</span>
        }
      </p>
      <Buttons/>
    </header>
    <div class="paper">
      <Staff/>
      <ol id="notes" tabindex="0" aria-label="Notes, from the oldest">
        for i, held in playing.written key i {
          <WrittenNote held={held} is_current={@current == i}/>
        }
      </ol>
    </div>
  </section>
}

view Buttons() {
  <div class="buttons">
    <RecitalButton
      class="ghost small"
      piece={:written_notes}
      label="Play back"
      disabled={playing.written.is_empty()}
      on.start={playing.start_recital(:written_notes, Ghost.reciting(playing.written))}
    />
    <button class="ghost small" disabled={playing.written.is_empty()} on.click={copy_names()}>
      <Icon name={icons.clipboard}/>"Copy"
    </button>
    <button class="ghost small" disabled={playing.written.is_empty()} on.click={save_midi()}>
      <Icon name={icons.download}/>"Save MIDI"
    </button>
    <button class="ghost small" disabled={notes.book.is_empty()} on.click={notes.clear()}>
      <Icon name={icons.eraser}/>"Clear"
    </button>
  </div>
}

fn summary(shown: Int, hidden: Int) -> Text {
  count = shown.with_noun("note", "notes")
  if hidden > 0 { return "{count}, and {hidden} hidden outside this scale" }
  if shown == 0 { "Rest on a note, and it's written here." } else { count }
}

view WrittenNote(held: HeldNote, is_current: Bool) {
  <li class.current={is_current}>
    <NoteSymbol held={held} spelled={spelling.spell(settings.scale, held.note)}/>
    <b>{spelling.name(settings.scale, held.note)}</b>
    <small>
      if held.miss > 0 { "+" } else if held.miss < 0 { "−" }"{Int(held.miss).abs()}¢"
    </small>
  </li>
}

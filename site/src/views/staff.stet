// The pieces of a treble staff. Each is as tall as the others, so they join up in a row.
import ../rules/notebook { HeldNote }
import ../rules/spelling { Spelling }

const height = 104
pub const note_width = 46

// These are places on the staff, in letters above middle C.
const bottom_line = 2
const middle_line = 6
const top_line = 10

// A note that was held this long gets a hollow head.
const long_note_ms = 1200

fn y_of(step: Int) -> Int { 48 - 4 * (step - middle_line) }

// The short lines that a note above or below the staff needs.
fn ledger_steps(step: Int) -> List<Int> {
  above = List.filled_by(max(step - top_line, 0) / 2, i => top_line + 2 * (i + 1))
  below = List.filled_by(max(bottom_line - step, 0) / 2, i => bottom_line - 2 * (i + 1))
  above + below
}

expect ledger_steps(1) == [] and ledger_steps(11) == []
expect ledger_steps(0) == [0] and ledger_steps(-3) == [0, -2] and ledger_steps(14) == [12, 14]

pub view Staff() {
  <svg class="staff" width="100%" height={height} aria-hidden="true">
    for step in bottom_line..=top_line by 2 {
      <line x1="0" x2="100%" y1={y_of(step)} y2={y_of(step)}/>
    }
    <path
      class="clef"
      d="M17 60c-5-2-4-10 2-10 8 0 9 14-1 14C7 64 5 52 13 44c6-6 10-10 9-18-.5-6-6-4-7 4-.5 6 4 28 6 40 1 7-7 8-8 3"
    />
    <circle cx="14.5" cy="72" r="2.4"/>
  </svg>
}

pub view NoteSymbol(held: HeldNote, spelled: Spelling) {
  y = y_of(spelled.step)

  <svg class="note" width={note_width} height={height} aria-hidden="true">
    for step in ledger_steps(spelled.step) {
      <line x1="14" x2="32" y1={y_of(step)} y2={y_of(step)}/>
    }
    if spelled.accidental != :natural { <text x="9" y={y + 4}>{spelled.accidental.sign}</text> }
    <ellipse class.long={held.ms >= long_note_ms} cx="23" cy={y} rx="5" ry="3.3"/>
    if spelled.step < middle_line {
      <line class="stem" x1="28" x2="28" y1={y - 1} y2={y - 27}/>
    } else {
      <line class="stem" x1="18" x2="18" y1={y + 1} y2={y + 27}/>
    }
    if held.has_vibrato {
      <path
        class="wave"
        transform="translate(0 {if y > 24 { 16 } else { 78 }})"
        d="M14 0q1.5-4 3 0t3 0 3 0 3 0 3 0 3 0"
      />
    }
  </svg>
}

// The player's hand: where it is, and whether it's asking for sound.
import ../rules/field { Position }

pub var position = Position { across: 0.6, down: 0.5 }
var pressed_pointer: Int? = none

pub live is_down = @pressed_pointer is not none

// The newest finger takes over, so that a tune can be tapped out with two.
pub fn press(event: PointerEvent) {
  @pressed_pointer = event.id
  move(event)
}

pub fn move(event: PointerEvent) {
  if @pressed_pointer is some(id) and id != event.id { return }
  @position = Position { across: event.x / event.width, down: event.y / event.height }
}

pub fn release(event: PointerEvent) {
  if @pressed_pointer == event.id { @pressed_pointer = none }
}

pub fn lift() { @pressed_pointer = none }

// The player's hand: where it is, and whether it's asking for sound.
import ../rules/field { Position }

pub var position = Position { across: 0.6, down: 0.5 }
pub var plays_on_hover = false
var pressed_pointer: Int? = none
var is_hovering = false

pub live is_down = @pressed_pointer is not none or (@plays_on_hover and @is_hovering)

pub fn set_plays_on_hover(is_on: Bool) { @plays_on_hover = is_on }

// The newest finger takes over, so that a tune can be tapped out with two.
pub fn press(event: PointerEvent) {
  @pressed_pointer = event.id
  move(event)
}

pub fn move(event: PointerEvent) {
  if @pressed_pointer is some(id) and id != event.id { return }
  @position = Position { across: event.x / event.width, down: event.y / event.height }
  @is_hovering = not event.touch
}

pub fn release(event: PointerEvent) {
  if @pressed_pointer == event.id { @pressed_pointer = none }
}

pub fn leave() { @is_hovering = false }

pub fn lift() {
  @pressed_pointer = none
  @is_hovering = false
}

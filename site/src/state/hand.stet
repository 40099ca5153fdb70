// The player's hand: where it is, and whether it's asking for sound. A pointer and the keys both
// move the same hand.
import math { tau }
import ../rules/field { Position }
import ../rules/scale { semitone }

// The arrow keys cross these fractions of the field in a second.
const climb_rate = 0.25
const swell_rate = 0.7

// The V key swings the hand this many cents each way.
const wobble_cents = 35.0
const wobble_hertz = 5.5

// What a key asks of the hand, for as long as it's held.
pub type Control = sound | higher | lower | louder | softer | wobble

// A finger on the field, or a pen or a mouse that's pressed there.
data Finger { id: Int, place: Position }

var place = Position { across: 0.7, down: 0.5 }
var wobble_seconds = 0.0

// In the order that they were pressed. The last one moves the hand.
var fingers: List<Finger> = []
var wants_new_sound = false
var is_hovering = false
var held_keys = Set<Control>()
pub var plays_on_hover = false

live wobble = wobble_cents / F64(field.height) * (tau * wobble_hertz * @wobble_seconds).sin()
pub live position = Position { ..@place, down: @place.down + @wobble }

pub live is_down =
  not @fingers.is_empty() or @held_keys.has(:sound) or (@plays_on_hover and @is_hovering)

pub live is_active = @is_down or not @held_keys.is_empty()

pub fn set_plays_on_hover(is_on: Bool) { @plays_on_hover = is_on }

// The newest finger takes over, so that a tune can be tapped out with two.
pub fn press(event: PointerEvent) {
  @fingers.retain(finger => finger.id != event.id)
  @fingers.push(Finger { id: event.id, place: place_of(event) })
  take_over(place_of(event))
  move(event)
}

pub fn move(event: PointerEvent) {
  for edit finger in @fingers {
    if finger.id == event.id { finger.place = place_of(event) }
  }

  if @fingers.last() is some(newest) and newest.id != event.id { return }
  @place = place_of(event)
  @is_hovering = not event.touch
}

pub fn release(event: PointerEvent) {
  was_playing = @fingers.last()?.id == event.id
  @fingers.retain(finger => finger.id != event.id)
  if was_playing and @fingers.last() is some(newest) { take_over(newest.place) }
}

// A finger on another note isn't a leap by the last one, and mustn't inherit its correction.
fn take_over(landing: Position) {
  if landing.cents_from(@place) >= semitone { @wants_new_sound = true }
  @place = landing
}

// Whether a finger has asked for a new sound since this was last called.
pub fn take_new_sound() -> Bool { replace(edit @wants_new_sound, false) }

fn place_of(event: PointerEvent) -> Position {
  Position { across: event.x / event.width, down: event.y / event.height }
}

pub fn leave() { @is_hovering = false }

pub fn hold(control: Control) { @held_keys.add(control) }

pub fn let_go(control: Control) { @held_keys.retain(held => held != control) }

pub fn release_keys() { @held_keys = Set<Control>() }

pub fn lift() {
  @fingers = []
  @is_hovering = false
  release_keys()
}

pub fn follow_keys(seconds: F64) {
  @wobble_seconds = if @held_keys.has(:wobble) { @wobble_seconds + seconds } else { 0.0 }
  @place = Position {
    across: (@place.across + direction(:softer, :louder) * swell_rate * seconds).clamp(0.0, 1.0),
    down: (@place.down + direction(:higher, :lower) * climb_rate * seconds).clamp(0.0, 1.0),
  }

  if @held_keys.has(:wobble) { @place = @place.with_room_for(wobble_cents) }
}

fn direction(back: Control, forward: Control) -> F64 {
  if @held_keys.has(back) == @held_keys.has(forward) { return 0.0 }
  if @held_keys.has(forward) { 1.0 } else { -1.0 }
}

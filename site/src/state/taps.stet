// The fingers that are tapping the take's controls.
//
// A browser makes no click of a tap if another finger is down at any time in it, as one that's
// playing is. So the page counts every tap itself, and the browser's click is never used for one.

// A browser gives a control the touches that only just miss it. They may then move by this much.
const leeway_pixels = 8.0

// The edges are the control's, in the window. `leeway` is how far past them the finger may go.
data Tap { id: Int, left: F64, top: F64, right: F64, bottom: F64, leeway: F64 = 0.0 }

fn Tap.overshoot(self, event: PointerEvent) -> F64 {
  across = max(@left - event.client_x, event.client_x - @right)
  max(across, max(@top - event.client_y, event.client_y - @bottom))
}

var under_way: List<Tap> = []
var has_just_lifted = false

// The event has to be the control's own, since that gives its edges.
pub fn begin(event: PointerEvent) {
  if not event.touch { return }
  (left, top) = (event.client_x - event.x, event.client_y - event.y)
  var tap = Tap { id: event.id, left, top, right: left + event.width, bottom: top + event.height }
  if tap.overshoot(event) > 0.0 { tap.leeway = tap.overshoot(event) + leeway_pixels }
  cancel(event)
  @under_way.push(tap)
}

pub fn follow(event: PointerEvent) {
  if @under_way.any(tap => tap.id == event.id and tap.overshoot(event) > tap.leeway) {
    cancel(event)
  }
}

pub fn cancel(event: PointerEvent) { @under_way.retain(tap => tap.id != event.id) }

// Returns whether this was a tap.
pub fn finish(event: PointerEvent) -> Bool {
  @has_just_lifted = event.touch
  follow(event)
  is_tap = @under_way.any(tap => tap.id == event.id)
  cancel(event)
  is_tap
}

// Whether the touch that's ending is a finger's on a control. A pen's can end in the same way, and
// needs its click.
pub fn take_lift() -> Bool { replace(edit @has_just_lifted, false) }

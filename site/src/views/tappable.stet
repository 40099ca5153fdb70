// Follows each finger that touches a control, from where it lands to where it lifts.
//
// A browser makes no click of a tap if another finger is down at any time in it, as one that's
// playing is. So the page counts every tap itself, and the browser's click is never used for one.
// A mouse, a pen and the keys are left to click.
import ./stage

// A browser gives a control the touches that only just miss it. They may then move by this much.
const leeway_pixels = 8.0

type Phase = on_control | slid_off | lifted

// The edges are the control's, in the window. `leeway` is how far past them the finger may go.
data Finger {
  id: Int,
  left: F64,
  top: F64,
  right: F64,
  bottom: F64,
  leeway: F64 = 0.0,
  phase: Phase = :on_control,
}

fn Finger.new(event: PointerEvent) -> Finger {
  (left, top) = (event.client_x - event.x, event.client_y - event.y)
  var finger = Finger {
    id: event.id,
    left,
    top,
    right: left + event.width,
    bottom: top + event.height,
  }

  if finger.overshoot(event) > 0.0 { finger.leeway = finger.overshoot(event) + leeway_pixels }
  finger
}

fn Finger.overshoot(self, event: PointerEvent) -> F64 {
  across = max(@left - event.client_x, event.client_x - @right)
  max(across, max(@top - event.client_y, event.client_y - @bottom))
}

// Its one child is the control, which has to fill it.
pub view Tappable(children: view(), on.tap, ...div) {
  var fingers: List<Finger> = []

  fn land(event: PointerEvent) {
    @fingers.retain(finger => finger.id != event.id and finger.phase is not :lifted)
    if event.touch { @fingers.push(Finger(event)) }
  }

  fn move(event: PointerEvent) {
    at = @fingers.find_where(finger => finger.id == event.id) else return
    if @fingers[at].overshoot(event) > @fingers[at].leeway { @fingers[at].phase = :slid_off }
  }

  fn lift(event: PointerEvent) {
    move(event)
    at = @fingers.find_where(finger => finger.id == event.id) else return
    if replace(edit @fingers[at].phase, :lifted) is :on_control { on.tap() }
  }

  // One element that heard both presses and moves would capture the mouse, and the control would
  // then be clicked from anywhere.
  <div
    on.pointermove={move(event)}
    on.pointercancel={@fingers.retain(finger => finger.id != event.id)}
    on.touchend={
      // This comes just after a lift, and is the only chance to turn down its click. A pen's touch
      // can end in the same way, and needs its click.
      if @fingers.any(finger => finger.phase is :lifted) {
        @fingers.retain(finger => finger.phase is not :lifted)
        event.prevent_default()
        stage.focus_field()
      }
    }
    ...
  >
    <div on.pointerdown={land(event)} on.pointerup={lift(event)}>children()</div>
  </div>
}

// Shows the page's notices, and keeps one about the take off the take's controls and the field.
import page { Rect }
import widgets/toasts
import ../rules/placing { Box, Extent, Length }

pub type Subject = the_take | written_notes

// A view marks each of these with `data-obstacle`, so that it can be measured.
pub type Obstacle = take_controls | field

// widgets/toasts gives these classes to each notice, and to the list of them.
const any_notice = ".toast"
const notice_list = ".toasts"

// This is none while the notices are in their usual corner.
pub var spot: Box? = none

pub fn show(subject: Subject, text: Str, kind: toasts.Kind) {
  make_way(subject)
  toasts.show(text, kind: kind)
}

// Waits until the notice has gone, and returns whether its Undo was pressed.
pub fn show_with_undo(subject: Subject, text: Str) -> Bool {
  make_way(subject)
  await toasts.show_with_button(text, "Undo")
}

fn make_way(subject: Subject) {
  if subject is :the_take { avoid_obstacles() }
}

// It looks again in each frame, since the page can be scrolled or resized under a notice, and
// another one makes the list taller.
action avoid_obstacles() {
  restart if running

  await next_draw()
  while page.exists(any_notice) {
    find_spot()
    _ = await Window.next_frame()
  }

  @spot = none
}

fn find_spot() {
  notices = page.rect(notice_list) else return
  (some(controls), some(field)) = (rect_of(:take_controls), rect_of(:field)) else return
  (width, height) = Window.size()
  @spot = placing.place(
    Extent { width: length(notices.width), height: length(notices.height) },
    Extent { width: Length(width), height: Length(height) },
    box_around(controls),
    box_around(field),
  )
}

fn rect_of(obstacle: Obstacle) -> Rect? { page.rect("[data-obstacle={obstacle.name}]") }

fn length(pixels: F64) -> Length { Length(pixels.ceil().to_int_clamped()) }

fn box_around(rect: Rect) -> Box {
  Box {
    left: rect.x.floor().to_int_clamped(),
    top: rect.y.floor().to_int_clamped(),
    right: (rect.x + rect.width).ceil().to_int_clamped(),
    bottom: (rect.y + rect.height).ceil().to_int_clamped(),
  }
}

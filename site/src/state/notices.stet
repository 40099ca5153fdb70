// Keeps a notice about the take off the take's controls and the field.
import page { Rect }
import ../rules/placing { Box, Extent, Length }

// This is none while the notices are in their usual corner.
pub var spot: Box? = none

// Call this as such a notice is shown. It looks again in each frame, since the page can be scrolled
// or resized under a notice, and another one makes the list taller.
pub action keep_clear() {
  restart if running

  await next_draw()
  while page.exists(".toast") {
    find_spot()
    _ = await Window.next_frame()
  }

  @spot = none
}

fn find_spot() {
  notices = page.rect(".toasts") else return
  (some(controls), some(field)) = (page.rect(".deck .buttons"), page.rect("#field")) else return
  (width, height) = Window.size()
  @spot = placing.place(
    Extent { width: length(notices.width), height: length(notices.height) },
    Extent { width: Length(width), height: Length(height) },
    box_around(controls),
    box_around(field),
  )
}

fn length(pixels: F64) -> Length { Length(pixels.ceil().to_int_clamped()) }

fn box_around(rect: Rect) -> Box {
  Box {
    left: rect.x.floor().to_int_clamped(),
    top: rect.y.floor().to_int_clamped(),
    right: (rect.x + rect.width).ceil().to_int_clamped(),
    bottom: (rect.y + rect.height).ceil().to_int_clamped(),
  }
}

// Finds a place in the window for a notice, where it's out of the player's way.

// Everything is in pixels, and a Box is measured from the window's top left corner.
pub type Length = u16

pub data Extent { width: Length, height: Length }
pub data Box { left: Int, top: Int, right: Int, bottom: Int }

// A notice keeps this far from the window's edges and from what it avoids, if there's room.
const margin = 16

fn Box.overlaps(self, other: Box) -> Bool {
  @left < other.right and other.left < @right and @top < other.bottom and other.top < @bottom
}

fn Box.is_within(self, window: Extent) -> Bool {
  0 <= @left and @right <= window.width and 0 <= @top and @bottom <= window.height
}

pub fn place(notice: Extent, window: Extent, controls: Box, field: Box) -> Box {
  claim result.right - result.left == notice.width and result.bottom - result.top == notice.height

  // A tap that's meant for a control never lands on the notice.
  claim not result.overlaps(controls)

  for avoided in [field, controls] {
    for gap in [margin, 0] {
      if find_room(notice, gap, window, controls, avoided) is some(found) { return found }
    }
  }

  // The window is too small to show both, so the notice runs off the side that has more room.
  is_above = controls.top > window.height - controls.bottom
  top = if is_above { controls.top - notice.height } else { controls.bottom }
  Box { left: 0, top, right: notice.width, bottom: top + notice.height }
}

// Anything that fits can be pushed left and down until it meets an edge, so only those places need
// trying. The top of the window comes second, since a notice there needn't move with a scroll.
fn find_room(notice: Extent, gap: Int, window: Extent, first: Box, second: Box) -> Box? {
  (width, height) = (notice.width + 2 * gap, notice.height + 2 * gap)
  for left in [0, first.right, second.right] {
    for bottom in [Int(window.height), height, first.top, second.top] {
      room = Box { left, top: bottom - height, right: left + width, bottom }
      if room.is_within(window) and not room.overlaps(first) and not room.overlaps(second) {
        return Box {
          left: left + gap,
          top: room.top + gap,
          right: room.right - gap,
          bottom: bottom - gap,
        }
      }
    }
  }

  none
}

// If a notice could go anywhere that's in view and off the controls, it's in view. If that's off
// the field too, so is the notice.
pub proof fn free_room_is_used(
  notice: Extent,
  window: Extent,
  controls: Box,
  field: Box,
  free: Box,
) {
  require free.right - free.left == notice.width and free.bottom - free.top == notice.height
  require free.is_within(window) and not free.overlaps(controls)
  claim place(notice, window, controls, field).is_within(window)
  claim free.overlaps(field) or not place(notice, window, controls, field).overlaps(field)
}

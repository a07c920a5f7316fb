// Telling a drag from a click, a tap or a pinch. Only a drag may change the tree.

// A finger slips a little in any tap. It's only dragging once it's further than this from where it
// landed, in any direction.
const most_tap_pixels = 12.0

// A lane only begins to shift once it's pulled this far sideways. For a mouse, a shorter move is a
// click. A finger has to go this far sideways too, besides going further than a tap.
const least_shift_pixels = 4.0

pub fn begins_a_shift(sideways_pixels: F64) -> Bool { sideways_pixels.abs() >= least_shift_pixels }

pub data Point { x: F64, y: F64 }

// A touch lasts from when its first finger lands until its last one lifts.
pub type Touch = tap(landed: Point) | drag | pinch

// A drag stays one, even if its finger comes back to where it landed.
pub fn Touch.moved_to(self, point: Point) -> Touch {
  :tap(landed) = self else return self
  (across, down) = (point.x - landed.x, point.y - landed.y)
  if (across * across + down * down).sqrt() > most_tap_pixels { :drag } else { self }
}

// Telling a drag from a tap or a pinch. Only a drag may change the tree.

// A finger slips a little in any tap.
const most_tap_pixels = 12.0

pub data Point { x: F64, y: F64 }

// A touch lasts from when its first finger lands until its last one lifts.
pub type Touch = tap(landed: Point) | drag | pinch

// A drag stays one, even if its finger comes back to where it landed.
pub fn Touch.moved_to(self, point: Point) -> Touch {
  :tap(landed) = self else return self
  (across, down) = (point.x - landed.x, point.y - landed.y)
  if (across * across + down * down).sqrt() > most_tap_pixels { :drag } else { self }
}

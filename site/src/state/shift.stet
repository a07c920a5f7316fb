// Dragging a mirror's lane sideways to shift its schedule.
import browser
import widgets/toasts
import ../rules/gesture
import ../rules/network { Mirror }
import ../rules/report { Stop }
import ../rules/timeline { Stretch }
import ./fingers
import ./focus
import ./workspace

// A start that's dragged this near to its source's finish snaps to it.
const snap_pixels = 4.0

// The stop and the window are as they were when the lane was grabbed.
data Drag {
  stop: Stop,
  window: Stretch,
  pointer_id: Int,
  from_x: F64,
  minutes_per_pixel: F64,
  has_moved: Bool = false,
}

var drag: Drag? = none

// The timeline keeps its scale during a drag, though the delays change.
pub live held_window: Stretch? = @drag?.window

// A finger that lands anywhere abandons a drag. This hears of it before a lane can be grabbed.
task cancel_when_a_finger_lands {
  window.on_pointerdown(event => {
    if fingers.is_finger(event) { cancel() }
  }, capture: true)
}

pub fn grab(stop: Stop, window: Stretch, pointer: PointerEvent) {
  cancel()
  minutes_per_pixel = F64(window.minutes()) / pointer.width
  @drag = Drag { stop, window, pointer_id: pointer.id, from_x: pointer.client_x, minutes_per_pixel }
}

pub fn pull(pointer: PointerEvent) {
  held = @drag else return
  if pointer.id != held.pointer_id or not fingers.may_drag { return }

  // If the lane went away in the middle of a drag, it never heard the button come up.
  if pointer.pressure == 0.0 and not pointer.touch { return cancel() }
  pixels = pointer.client_x - held.from_x
  if not held.has_moved and not gesture.begins_a_shift(pixels) { return }
  mirror = workspace.network.mirror(held.stop.mirror.name) else return cancel()

  // The worst release would otherwise change, and take the whole picture with it.
  focus.choose(:at(focus.release))
  focus.select(mirror.name)
  @drag = Drag { ..held, has_moved: true }

  start = timeline.snap(
    held.stop.hop.began + held.minutes_in(pixels),
    held.stop.hop.ready,
    mirror.schedule.interval,
    held.minutes_in(snap_pixels),
  )
  shifted = Mirror { ..mirror, schedule: mirror.schedule.through(start) }
  workspace.show_preview(workspace.network.replacing(mirror.name, shifted))
}

pub fn let_go() {
  held = @drag.take() else return
  workspace.keep_preview()

  // On a phone, the shift is only a few pixels, and the figures and Undo are off the screen.
  if fingers.is_in_use
      and workspace.network.mirror(held.stop.mirror.name) is some(now)
      and now.schedule != held.stop.mirror.schedule {
    toasts.show("{now.name} now starts {now.schedule.rhythm()}.", duration: 10s)
  }
}

pub fn cancel() {
  @drag = none
  workspace.drop_preview()
}

fn Drag.minutes_in(self, pixels: F64) -> Int {
  (pixels * @minutes_per_pixel).round().to_int() else 0
}

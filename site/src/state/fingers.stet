// What the fingers on the screen are doing. A pen counts as a finger.
import browser
import ../rules/gesture { Point, Touch }
import ./focus

// The browser's click, if there is one, comes this soon after a finger lifts.
const click_time = 50ms

// The touch that is going on, or else the last one.
var current: Touch? = none

// The host whose row the first finger landed on.
var touched_host: Text? = none

// Whether the latest input was a finger's, and not the mouse's or a key.
pub var is_in_use = false

// Whatever moves a mirror by dragging has to ask this first.
pub live may_drag = not @is_in_use or @current == :drag

pub fn is_finger(event: browser.PointerEvent) -> Bool { event.pointer_type != "mouse" }

// These listen to the whole window, and before any element does. A second finger may land
// anywhere, and the tree keeps the events of a row that it's dragging.
task watch {
  window.on_keydown(_ => @is_in_use = false, capture: true)
  window.on_pointerdown(event => land(event), capture: true)
  window.on_pointermove(event => {
    if is_finger(event) { slide(event.client_x, event.client_y) }
  }, capture: true)

  window.on_pointerup(event => @is_in_use = is_finger(event), capture: true)

  // If the browser takes a finger over to scroll, only these two go on.
  window.on_touchmove(event => {
    for finger in event.touches { slide(finger.client_x, finger.client_y) }
  }, capture: true, passive: true)

  window.on_touchend(_ => select_if_tapped(), capture: true)
}

fn land(event: browser.PointerEvent) {
  @is_in_use = is_finger(event)
  if not @is_in_use { return }
  @current = if event.is_primary {
    :tap(Point { x: event.client_x, y: event.client_y })
  } else {
    :pinch
  }

  @touched_host = event.target?.as<Element>()?.closest("[data-host]")?.get_attribute("data-host")
}

fn slide(x: F64, y: F64) { @current = @current?.moved_to(Point { x, y }) }

// The browser sends no click after a long rest, or after a slip that it takes for a scroll.
action select_if_tapped() {
  restart if running

  some(:tap(_)) = @current else return
  name = @touched_host else return

  // Selecting may scroll the tree, so a click that came later would land on another row.
  await sleep(click_time)
  focus.select(name)
}

// The network that is being worked on, which is saved in the browser.
import storage
import extra/undo
import ../examples { Example }
import ../rules/connections
import ../rules/network { Mirror, Network, Origin }
import ../rules/report
import ../rules/schedule { Allowance }

var history = undo.History<Network>.new(max_steps: 200)

// A change that shows but isn't saved yet, as in the middle of a drag.
var preview: Network? = none

live saved = storage.slot("mirrors", Example.worldwide.network(), on.outside_change: give_way())

pub live network = @preview else @saved.value
pub live standings = report.standings(@network)
pub live can_run_late = @network.can_run_late()
pub live overloads = connections.overloads(@network)
pub live can_undo = @history.can_undo()
pub live can_redo = @history.can_redo()

// Undo, or keeping a preview, would erase what another tab has just done.
fn give_way() {
  @history.clear()
  drop_preview()
}

pub fn change_to(take next: Network) {
  drop_preview()
  if next == @saved.value { return }
  @history.record(@saved.value)
  @saved.set(next)
}

pub fn show_preview(next: Network) { @preview = next }

pub fn keep_preview() { change_to(@network) }

pub fn drop_preview() { @preview = none }

pub fn set_locked(mirror: Mirror, is_locked: Bool) {
  change_to(@network.replacing(mirror.name, Mirror { ..mirror, is_locked }))
}

pub fn set_allowance(allowance: Allowance) {
  change_to(@network.with_origin(Origin { ..@network.origin, allowance }))
}

pub fn step_back() {
  drop_preview()
  var restored = copy @network
  if @history.undo(edit restored) { @saved.set(restored) }
}

pub fn step_forward() {
  drop_preview()
  var restored = copy @network
  if @history.redo(edit restored) { @saved.set(restored) }
}

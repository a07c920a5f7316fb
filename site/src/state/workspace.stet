// The network that is being worked on, which is saved in the browser.
import storage
import extra/undo
import ../examples { Example }
import ../rules/connections
import ../rules/network { Mirror, Network }
import ../rules/report

var history = undo.History<Network>.new(max_steps: 200)

// Undo would otherwise erase what another tab has done.
live saved =
  storage.slot("mirrors", Example.worldwide.network(), on.outside_change: @history.clear())

pub live network = @saved.value
pub live standings = report.standings(@network)
pub live overloads = connections.overloads(@network)
pub live can_undo = @history.can_undo()
pub live can_redo = @history.can_redo()

pub fn change_to(next: Network) {
  if next == @network { return }
  @history.record(@network)
  @saved.set(next)
}

pub fn set_locked(mirror: Mirror, is_locked: Bool) {
  change_to(@network.replacing(mirror.name, Mirror { ..mirror, is_locked }))
}

pub fn step_back() {
  var restored = copy @network
  if @history.undo(edit restored) { @saved.set(restored) }
}

pub fn step_forward() {
  var restored = copy @network
  if @history.redo(edit restored) { @saved.set(restored) }
}

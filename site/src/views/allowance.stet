// The tree's allowance, which is set among the headline figures that it changes.
import widgets/toasts
import ../rules/entry
import ../state/workspace

pub fn go_to_field() { Window.focus("allowance") }

// A click elsewhere saves too, so a message beside the field would move what's being clicked.
fn save(typed: Str) {
  minutes = entry.read_tree_allowance(typed) catch mistake {
    return toasts.show(mistake.message, kind: :error, duration: 10s)
  }

  workspace.set_allowance(minutes)
}

pub view TreeAllowance() {
  <div class="allowance">
    <label for="allowance">"Allowance for late copies"</label>
    <div class="amount">
      <input
        id="allowance"
        inputmode="numeric"
        autocomplete="off"
        aria-describedby="allowance-unit"
        value="{workspace.network.origin.allowance}"
        on.change={save(value)}
      />
      <span id="allowance-unit">"minutes that a copy may overrun"</span>
    </div>
  </div>
}

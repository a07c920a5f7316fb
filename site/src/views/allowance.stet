// The tree's allowance, which is set among the headline figures that it changes.
import ../rules/entry
import ../state/workspace

pub fn go_to_field() { Window.focus("allowance") }

pub view TreeAllowance() {
  var problem: Text? = none

  fn save(typed: Str) {
    @problem = none
    minutes = entry.read_tree_allowance(typed) catch mistake {
      @problem = mistake.message
      return
    }

    workspace.set_allowance(minutes)
  }

  task forget_problem {
    restart on workspace.network

    @problem = none
  }

  <div class="allowance">
    <label for="allowance">"Allowance for late copies"</label>
    <div class="amount">
      <input
        id="allowance"
        inputmode="numeric"
        autocomplete="off"
        aria-describedby="allowance-unit"
        value="{workspace.network.origin.allowance}"
        on.change={save(value)}
      />
      <span id="allowance-unit">"minutes that a copy may overrun"</span>
    </div>
    if @problem is some(message) { <p class="danger" role="alert">{message}</p> }
  </div>
}

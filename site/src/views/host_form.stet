import widgets/dialog
import ../rules/clock { day }
import ../rules/entry { Entry }
import ../state/editor { Form, Subject }
import ../state/workspace

const usual_intervals: List<Int> = [5, 10, 15, 20, 30, 60, 90, 120, 180, 240, 360, 480, 720, 1440]

pub view HostForm(opened: Form) {
  var typed = opened.entry
  var untouched = opened.entry
  var problem: Text? = none
  live title = match opened.subject {
    :new_mirror => "Add a mirror"
    :mirror(name) => "Edit {name}"
    :origin => "Edit the origin"
  }

  // Save writes every field, so one that fell behind would undo another tab's change.
  task follow_other_tabs {
    restart on editor.saved_entry

    now = editor.saved_entry else return
    @typed = @typed.following(@untouched, now)
    @untouched = now
  }

  // A click outside this kind of dialog doesn't throw away what was typed.
  <dialog.AlertDialog class="host-form" aria-label={@title} on.close={editor.close()}>
    <form
      on.submit={@problem = editor.submit(Form { ..opened, entry: @typed })}
      on.input={@problem = none}
    >
      <h2>{@title}</h2>
      <div class="fields">
        <label>"Name" <input autofocus autocomplete="off" value={edit @typed.name}/></label>
        if opened.subject != :origin {
          <MirrorFields subject={opened.subject} untouched={@untouched} typed={edit @typed}/>
        }
        <label>
          "Connection limit"
          <input
            inputmode="numeric"
            placeholder="No limit"
            aria-label="Connection limit"
            aria-describedby="limit-hint"
            value={edit @typed.limit}
          />
          <small id="limit-hint">
            "How many mirrors may copy from it at once. With 0, it feeds none."
          </small>
        </label>
        if opened.subject != :origin {
          <label class="lock">
            <input type="checkbox" checked={edit @typed.is_locked}/>
            "Locked, so suggestions leave it alone"
          </label>
        }
      </div>
      if @problem is some(message) { <p class="alert danger" role="alert">{message}</p> }
      <footer>
        <button type="button" on.click={editor.close()}>"Cancel"</button>
        <button class="primary">"Save"</button>
      </footer>
    </form>
  </dialog.AlertDialog>
}

view MirrorFields(subject: Subject, untouched: Entry, edit typed: Entry) {
  live sources = match subject {
    :mirror(name) => workspace.network.possible_sources(name)
    else => workspace.network.hosts()
  }

  <label>"Volunteer" <input placeholder="Who runs it" value={edit @typed.volunteer}/></label>
  <label>
    "Copies from"
    <select value={edit @typed.source}>
      for name in @sources { <option value={name}>{name}</option> }
    </select>
  </label>
  <label>
    "Every"
    <select value={edit @typed.interval}>
      for minutes in intervals_with(untouched.interval) {
        <option value="{minutes}">{clock.span(minutes)}</option>
      }
    </select>
  </label>
  <label>
    "Starting at (UTC)"
    <input
      autocomplete="off"
      placeholder="04:35"
      aria-label="Starting at (UTC)"
      aria-describedby="start-hint"
      value={edit @typed.start}
    />
    <small id="start-hint">{preview(@typed)}</small>
  </label>
  <label>
    "Minutes per copy"
    <input
      inputmode="numeric"
      aria-label="Minutes per copy"
      aria-describedby="duration-hint"
      value={edit @typed.duration}
    />
    <small id="duration-hint">"How long one copy takes on time."</small>
  </label>
  <label>
    "Its own allowance"
    <input
      inputmode="numeric"
      placeholder="The tree's ({workspace.network.origin.allowance} min)"
      aria-label="Its own allowance"
      aria-describedby="allowance-hint"
      value={edit @typed.allowance}
    />
    <small id="allowance-hint">
      "How many minutes a copy may run late. Blank means the tree's."
    </small>
  </label>
}

// A file may have brought an interval that isn't among the usual ones.
fn intervals_with(current: Str) -> List<Int> {
  minutes = current.to_int() else return usual_intervals
  if usual_intervals.has(minutes) {
    usual_intervals
  } else {
    (usual_intervals + [minutes]).sorted()
  }
}

fn preview(typed: Entry) -> Text {
  schedule = Entry { ..typed, duration: "1" }.to_schedule() catch _ {
    return "A time such as 04:35."
  }

  times = schedule.starts(0, day).map(clock.face)
  "Copies at {times[..min(times.size, 3)].join(", ")}{if times.size > 3 { "…" } else { "." }}"
}

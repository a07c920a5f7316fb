// The form in which a host is added or edited.
import ../rules/entry { Entry, Mistake }
import ../rules/network { Flaw }
import ./focus
import ./workspace

pub type Subject = new_mirror | mirror(Text) | origin
pub data Form { subject: Subject, entry: Entry }

data Gone {}

pub var form: Form? = none

// The form's host as it is in the tree now. This is none for a new mirror, or one that has gone.
pub live saved_entry: Entry? = match @form?.subject {
  some(:mirror(name)) => workspace.network.mirror(name).map(entry.from_mirror)
  some(:origin) => entry.from_origin(workspace.network.origin)
  else => none
}

pub fn add_under(source: Str) {
  @form = Form {
    subject: :new_mirror,
    entry: Entry { source, interval: "240", start: "00:00", duration: "20" },
  }
}

pub fn open(host: Str) {
  @form = if workspace.network.mirror(host) is some(mirror) {
    Form { subject: :mirror(host), entry: entry.from_mirror(mirror) }
  } else {
    Form { subject: :origin, entry: entry.from_origin(workspace.network.origin) }
  }
}

pub fn close() { @form = none }

// Saves and closes the form, or else returns what's wrong with it.
pub fn submit(filled: Form) -> Text? {
  name = save(filled) catch e {
    return match e {
      Mistake(mistake) => Text(mistake.message)
      Flaw(flaw) => "{flaw}"
      Gone(_) => "This mirror has been renamed or removed in another tab."
    }
  }

  focus.select(name)
  close()
  none
}

// Returns the host's name, as it was saved.
fn save(filled: Form) -> Text {
  if filled.subject == :origin {
    origin = filled.entry.to_origin()
    workspace.change_to(workspace.network.with_origin(origin))
    return origin.name
  }

  mirror = filled.entry.to_mirror()
  if filled.subject is :mirror(name) {
    if workspace.network.mirror(name) is none { fail Gone {} }
    workspace.change_to(workspace.network.replacing(name, mirror))
  } else {
    workspace.change_to(workspace.network.adding(mirror))
  }

  mirror.name
}

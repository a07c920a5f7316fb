// Which tab is open, which host is being looked at, and which release is being traced.
import ../rules/clock { TimeOfDay }
import ../rules/report { Standing }
import ../rules/schedule { Pace }
import ./workspace

// The worst and the best follow the selected mirror, and a time stays where it's put.
pub type Choice = worst | worst_on_time | best | at(TimeOfDay)

pub table Tab | label: Str {
  trace       | "Trace a release"
  delays      | "All delays"
  suggestions | "Suggestions"
}

pub var tab = Tab.trace
var picked: Text? = none
pub var choice = Choice.worst
pub var pace = Pace.late

// Until a host is picked, or if that one has gone, it's the stalest mirror.
pub live host: Text = if @picked is some(name) and workspace.network.hosts().any(it => it == name) {
  name
} else {
  report.stalest(workspace.standings)?.mirror.name else workspace.network.origin.name
}

// This is none for the origin.
pub live standing: Standing? = workspace.standings.first_where(it => it.mirror.name == @host)

pub live release: TimeOfDay = match @choice {
  :worst => @standing?.delays.worst.release else 0
  :worst_on_time => @standing?.worst_on_time.release else 0
  :best => @standing?.delays.best.release else 0
  :at(time) => time
}

pub fn select(name: Str) { @picked = name }

pub fn choose(next: Choice) {
  @choice = next
  match next {
    :worst => @pace = :late
    :worst_on_time | :best => @pace = :on_time
    :at(_) => {}
  }
}

// The release stays, but at another pace it's no longer the case that was chosen.
pub fn set_pace(next: Pace) {
  if next != @pace { (@choice, @pace) = (:at(@release), next) }
}

pub fn show_worst(name: Str) {
  select(name)
  choose(:worst)
  open(:trace)
}

pub fn open(next: Tab) {
  workspace.drop_preview()
  @tab = next
}

pub fn start_over() {
  (@tab, @picked, @choice, @pace) = (:trace, none, :worst, :late)
}

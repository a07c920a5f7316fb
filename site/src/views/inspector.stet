// All about the selected host.
import ../rules/clock
import ../rules/report { Standing, Stop }
import ../rules/route { Case }
import ../state/focus { Choice }
import ../state/workspace
import ./charts { DelayChart, LoadChart }

pub view Inspector() {
  <aside class="inspector card" aria-label="Selected server">
    <header>
      <h2>{focus.host}</h2>
      <p class="about muted">
        if focus.standing is some(standing) {
          mirror = standing.mirror
          "Copies from {mirror.source} {mirror.schedule.rhythm()}, taking {clock.span(mirror.schedule.duration)}."
          if not mirror.volunteer.is_empty() { " Run by {mirror.volunteer}." }
        } else {
          "The origin, where releases are published."
        }
      </p>
    </header>
    if focus.standing is some(standing) {
      <section>
        <h3>"Delay by release time"</h3>
        <div class="cases">
          <CaseButton label="Worst" extreme={standing.delays.worst} choice={:worst}/>
          <CaseButton label="Best" extreme={standing.delays.best} choice={:best}/>
        </div>
        <DelayChart standing={standing}/>
      </section>
      <Journey standing={standing}/>
    }
    if not workspace.network.fed_by(focus.host).is_empty() {
      <section>
        <h3>"Connections"</h3>
        <LoadChart host={focus.host}/>
      </section>
    }
  </aside>
}

view CaseButton(label: Str, extreme: Case, choice: Choice) {
  <button class="case plain" aria-pressed={focus.choice == choice} on.click={focus.choose(choice)}>
    <small>{label}</small>
    <strong>{clock.span(extreme.delay)}</strong>
    <small>"if released at {clock.face(extreme.release)}"</small>
  </button>
}

view Journey(standing: Standing) {
  live stops = report.journey(workspace.network, standing.mirror, focus.release)
  live arrival = @stops.last()?.hop.finished else focus.release

  <section>
    <h3>"The {clock.face(focus.release)} release takes {clock.span(@arrival - focus.release)}"</h3>
    <ol class="journey">
      for stop in @stops key stop.mirror.name {
        <li class.missed={stop.missed_by() is not none}>
          <strong>"{stop.mirror.name} has it at {clock.moment(stop.hop.finished)}"</strong>
          <small>{explain(stop)}</small>
        </li>
      }
    </ol>
  </section>
}

fn explain(stop: Stop) -> Text {
  (hop, schedule) = (stop.hop, stop.mirror.schedule)
  next_copy = "its {clock.face(hop.began)} copy"
  if hop.began == hop.ready {
    return "No wait: {next_copy} begins as {stop.mirror.source} gets it."
  }

  waiting = "waits {clock.span(hop.began - hop.ready)} for {next_copy}"
  early = stop.missed_by() else return "It {waiting}."
  "It began a copy at {clock.face(hop.began - schedule.interval)}, {early} min too soon, so it {waiting}."
}

// All about the selected host.
import icons { Icon }
import widgets/toasts
import ../rules/clock
import ../rules/network { Mirror }
import ../state/editor
import ../rules/report { Standing, Stop }
import ../rules/risk
import ../rules/route { Case }
import ../state/focus { Choice }
import ../state/workspace
import ./charts { DelayChart, LoadChart }
import ./prose { Prose }

pub view Inspector() {
  <aside class="inspector card" aria-label="Selected server">
    <header>
      <h2>{focus.host}</h2>
      <p class="about muted">
        if focus.standing is some(standing) {
          mirror = standing.mirror
          <Prose text="Copies from {mirror.source} {mirror.schedule.rhythm()}, taking {clock.span(mirror.schedule.duration)}."/>
          if not mirror.volunteer.is_empty() { " Run by {mirror.volunteer}." }
        } else {
          "The origin, where releases are published."
        }
      </p>
      <Actions/>
    </header>
    if focus.standing is some(standing) {
      <section>
        <h3>"Delay by release time"</h3>
        <div class="cases">
          <CaseButton label="Worst" extreme={standing.delays.worst} choice={:worst}/>
          <CaseButton label="Best" extreme={standing.delays.best} choice={:best}/>
          if workspace.can_run_late {
            <CaseButton
              label="Worst on time"
              extreme={standing.worst_on_time}
              choice={:worst_on_time}
            />
          }
        </div>
        <DelayChart standing={standing}/>
      </section>
      <Lateness standing={standing}/>
      <Journey standing={standing}/>
    }
    if not workspace.network.fed_by(focus.host).is_empty() {
      <section>
        <h3>"Connections"</h3>
        <LoadChart host={focus.host}/>
      </section>
    }
  </aside>
}

view Actions() {
  <div class="actions">
    <button class="small" on.click={editor.open(focus.host)}>
      <Icon name={icons.pencil}/>"Edit"
    </button>
    <button class="small" on.click={editor.add_under(focus.host)}>
      <Icon name={icons.plus}/>"Add a mirror"
    </button>
    if focus.standing?.mirror is some(mirror) {
      <button class="small" on.click={workspace.set_locked(mirror, not mirror.is_locked)}>
        if mirror.is_locked { "Unlock" } else { "Lock" }
      </button>
      // The second half of a double click would remove the next mirror that's shown.
      <button
        class="small ghost icon danger"
        aria-label="Remove {mirror.name}"
        data-tip="Remove"
        on.click={if event.click_count < 2 { remove(mirror) }}
      >
        <Icon name={icons.trash_2}/>
      </button>
    }
  </div>
}

fn remove(mirror: Mirror) {
  feeds_others = not workspace.network.fed_by(mirror.name).is_empty()
  workspace.change_to(workspace.network.without(mirror))
  focus.select(mirror.source)
  moved = if feeds_others { " Its mirrors now copy from {mirror.source}." } else { "" }
  toasts.show("Removed {mirror.name}.{moved}")
}

view CaseButton(label: Str, extreme: Case, choice: Choice) {
  <button class="case plain" aria-pressed={focus.choice == choice} on.click={focus.choose(choice)}>
    <small>{label}</small>
    <strong>{clock.span(extreme.delay)}</strong>
    <small>"if released at {clock.face(extreme.release)}"</small>
  </button>
}

view Lateness(standing: Standing) {
  mirror = standing.mirror
  longest = workspace.network.schedule_of(mirror, :late).duration

  if longest == mirror.schedule.duration and standing.spare is none { return }

  <section class="lateness">
    if standing.spare is some(spare) {
      <p class="at-risk">
        <strong><Prose text="{risk.in_words(spare)}."/></strong>
        " If {mirror.source} runs later than that, a copy can begin too soon."
      </p>
    }
    if longest > mirror.schedule.duration {
      <p><Prose text="Its copy may take up to {clock.span(longest)}."/></p>
    }
  </section>
}

view Journey(standing: Standing) {
  live stops = report.journey(workspace.network, standing.mirror, focus.release, focus.pace)
  live arrival = @stops.last()?.hop.finished else focus.release

  <section>
    <h3>
      <Prose text="The {clock.face(focus.release)} release takes {clock.span(@arrival - focus.release)}"/>
    </h3>
    if workspace.can_run_late {
      <p class="pace muted">
        match focus.pace {
          :on_time => "with every copy on time"
          :late => "with every copy at its longest"
        }
      </p>
    }
    <ol class="journey">
      for stop in @stops key stop.mirror.name {
        <li class.missed={stop.missed_by() is not none}>
          <strong>"{stop.mirror.name} has it at {clock.moment(stop.hop.finished)}"</strong>
          <small><Prose text={explain(stop)}/></small>
        </li>
      }
    </ol>
  </section>
}

fn explain(stop: Stop) -> Text {
  (hop, schedule) = (stop.hop, stop.mirror.schedule)
  next_copy = "its {clock.face(hop.began)} copy"
  if hop.began == hop.ready {
    return "No wait: {next_copy} begins as {stop.mirror.source} gets it."
  }

  waiting = "waits {clock.span(hop.began - hop.ready)} for {next_copy}"
  early = stop.missed_by() else return "It {waiting}."
  "It began a copy at {clock.face(hop.began - schedule.interval)}, {early} min too soon, so it {waiting}."
}

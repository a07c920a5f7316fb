// The tab that suggests new starting times and sources.
import icons { Icon }
import ../rules/clock
import ../rules/connections
import ../rules/plan { Plan, check_is_eased }
import ../rules/report
import ../search/goal { Effort }
import ../state/advice
import ./allowance
import ./change_lists { ChangeLists }
import ./comparison { Comparison }
import ./left_out { LeftOut }

pub view Suggestions() {
  live has_changes = advice.outcomes.any(it => it.is_changed())

  <div class="suggestions">
    <section class="overview card">
      <Settings/>
      if advice.has_kept_lists and advice.stage != :applied {
        <p class="kept-lists">
          <button class="small ghost" on.click={advice.download_kept_lists()}>
            <Icon name={icons.download}/>"Download the lists of the last plan that you applied"
          </button>
        </p>
      }
      if advice.stage == :searching {
        <p class="searching muted" role="status">
          <span class="spinner"></span>"Looking for better schedules…"
        </p>
      }
      if advice.plan is some(shown) {
        // The last plan stays in place during a search, so that the page doesn't jump.
        <div class="result" inert={advice.stage == :searching}>
          <Verdict plan={shown}/>
          if shown.after != shown.before { <Comparison outcomes={advice.outcomes}/> }
        </div>
      }
    </section>
    if @has_changes or not advice.left_out.is_empty() {
      <div inert={advice.stage == :searching}>
        if not advice.left_out.is_empty() { <LeftOut names={advice.left_out}/> }
        if @has_changes { <ChangeLists outcomes={advice.outcomes}/> }
      </div>
    }
  </div>
}

view Settings() {
  <div class="settings">
    <div class="segmented" role="group" aria-label="How much to ask of volunteers">
      for effort in Effort.all {
        <button
          aria-pressed={advice.options.effort == effort}
          data-tip={effort.hint}
          on.click={advice.set_effort(effort)}
        >
          {effort.label}
        </button>
      }
    </div>
    <label>
      <input
        type="checkbox"
        role="switch"
        checked={advice.options.may_change_sources}
        on.change={advice.allow_new_sources(checked)}
      />
      "Allow new sources"
    </label>
  </div>
}

view Verdict(plan: Plan) {
  live changed = advice.outcomes.count(it => it.is_changed())
  live before = advice.outcomes.map(it => it.was)
  live after = advice.outcomes.map(it => it.now)

  <div class="verdict">
    if @changed == 0 and not advice.left_out.is_empty() {
      <h2>"Every change was left out"</h2>
      <p class="muted">"There's nothing to apply until you put one back."</p>
    } else if @changed == 0 {
      <h2>"No change to suggest"</h2>
      <p class="muted">
        if plan.before.mirrors.is_empty() {
          "Add some mirrors first."
        } else {
          "The search found nothing that's worth asking for with these settings. Unlocking a mirror or raising a limit gives it more room."
        }
      </p>
    } else {
      <header>
        if advice.stage == :applied {
          <h2>"Applied to {@changed.with_noun("mirror", "mirrors")}"</h2>
          <button on.click={advice.search_again()}>"Search again"</button>
        } else {
          <h2>"Change {@changed.with_noun("mirror", "mirrors")}"</h2>
          <button class="primary" on.click={advice.apply()}>
            <Icon name={icons.check}/>"Apply to my tree"
          </button>
        }
      </header>
      <dl>
        <Gain
          label="Longest delay"
          before={report.longest(@before)}
          after={report.longest(@after)}
          note={
            if report.stalest(@after) is some(it) {
              "to {it.mirror.name}, for a release at {clock.face(it.delays.worst.release)}"
            } else {
              ""
            }
          }
        />
        <Gain
          label="Average worst delay"
          before={report.average_worst(@before)}
          after={report.average_worst(@after)}
        />
      </dl>
    }
    <Limits plan={plan}/>
    if not plan.before.mirrors.is_empty() and not plan.before.can_run_late() { <NoSlack/> }
  </div>
}

view NoSlack() {
  <div class="no-slack alert warning">
    <p>
      "This plan leaves no slack, since no copy is allowed to run late. "
      "One that does can cost a whole cycle, or exceed a limit. "
      <button class="link" on.click={allowance.go_to_field()}>"Set an allowance"</button>
    </p>
  </div>
}

view Gain(label: Str, before: Int, after: Int, note: Str = "") {
  <div>
    <dt>{label}</dt>
    <dd>
      "{clock.span(before)} → " <strong class.better={after < before}>{clock.span(after)}</strong>
    </dd>
    if not note.is_empty() { <dd class="note">{note}</dd> }
  </div>
}

view Limits(plan: Plan) {
  live left = connections.overloads(plan.after)

  for overload in @left {
    why = if advice.full_plan is some(full)
        and check_is_eased(plan.after, full.after, overload.host) {
      "The full plan would ease this."
    } else {
      "No free connection was found for a mirror that may be moved."
    }

    <p class="limits alert warning">
      "{overload.host} is still over its limit of {overload.limit}, with {overload.peak} at {clock.face(overload.at)}{overload.cause()}. {why}"
    </p>
  }
  if @left.is_empty() and not connections.overloads(plan.before).is_empty() {
    <p class="limits alert success">"This brings every server back within its connection limit."</p>
  }
}

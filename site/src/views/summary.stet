// The headline figures.
import ../rules/clock
import ../rules/report
import ../state/focus
import ../state/workspace

pub view Summary() {
  stalest = report.stalest(workspace.standings) else return
  worst = stalest.delays.worst

  <dl class="summary">
    <div>
      <dt>"Longest delay"</dt>
      <dd class="figure stale">{clock.span(worst.delay)}</dd>
      <dd>
        "to "
        <button class="link" on.click={focus.show_worst(stalest.mirror.name)}>
          "{stalest.mirror.name}, for a release at {clock.face(worst.release)}"
        </button>
      </dd>
    </div>
    <div>
      <dt>"Average worst delay"</dt>
      <dd class="figure">{clock.span(report.average_worst(workspace.standings))}</dd>
      <dd>"over {workspace.standings.size.with_noun("mirror", "mirrors")}"</dd>
    </div>
    <div>
      <dt>"Connection limits"</dt>
      if workspace.overloads.first() is some(first) {
        <dd class="figure danger">"{workspace.overloads.size} exceeded"</dd>
        <dd>
          <button class="link" on.click={focus.show_worst(first.host)}>{first.host}</button>
          " allows {first.limit}, and has {first.peak} at {clock.face(first.at)}{first.cause()}"
        </dd>
        <dd>"The delays assume that no copy is turned away."</dd>
      } else {
        <dd class="figure">"All kept"</dd>
        <dd>"at every minute of the day"</dd>
      }
    </div>
  </dl>
}

// A bar for each mirror's worst delay, before and after a plan.
import ../rules/changes { Outcome }
import ../rules/clock

pub view Comparison(outcomes: [Outcome]) {
  live longest =
    outcomes.map(it => max(it.was.delays.worst.delay, it.now.delays.worst.delay)).max() else 1

  fn percent(minutes: Int) -> F64 { F64(minutes) * 100.0 / F64(@longest) }

  <figure>
    <figcaption>"Each mirror's worst delay with the changes, and what they save"</figcaption>
    <ul class="comparison">
      for outcome in outcomes.sorted_by(it => -it.was.delays.worst.delay)
          key outcome.now.mirror.name {
        (was, now) = (outcome.was.delays.worst.delay, outcome.now.delays.worst.delay)

        <li class.faster={now < was} class.slower={now > was}>
          <span class="mirror">{outcome.now.mirror.name}</span>
          <span class="bars">
            <span class="kept" style.width="{percent(min(was, now))}%"></span>
            <span class="difference" style.width="{percent((was - now).abs())}%"></span>
          </span>
          <span class="now number">{clock.span(now)}</span>
          <span class="release number">
            "release at {clock.face(outcome.now.delays.worst.release)}"
          </span>
          <span class="saved number">
            if now < was {
              "−{clock.span(was - now)}"
            } else if now > was {
              "+{clock.span(now - was)}"
            } else {
              "same"
            }
          </span>
        </li>
      }
    </ul>
  </figure>
}

// The mirrors whose changes are left out of the plan, and the buttons that take them out and back.
import icons { Icon }
import ../rules/network { Name }
import ../search/ties { Move }
import ../state/advice

pub view LeftOut(names: [Name]) {
  <section class="left-out">
    <hgroup>
      <h2>"Left out"</h2>
      <p>"Each of these keeps today's starting time and source."</p>
    </hgroup>
    <ul>
      for name in names {
        <li class="card">
          <span class="name">{name}</span>
          if advice.stage != :applied { <MoveButton move={:put_back} name={name}/> }
        </li>
      }
    </ul>
  </section>
}

pub view MoveButton(move: Move, name: Name) {
  <button
    class="small ghost"
    aria-label="{move.label} {name}"
    data-tip={
      if move == :leave_out { "Don't ask for this change now, and keep the rest" } else { none }
    }
    on.click={advice.make(move, name)}
  >
    <Icon name={if move == :leave_out { icons.minus } else { icons.plus }}/>
    {move.label}
  </button>
}

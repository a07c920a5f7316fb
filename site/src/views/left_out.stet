// The mirrors whose changes are left out of the plan, and the buttons that take them out and back.
import icons { Icon }
import ../rules/network { Name }
import ../search/ties { Move }
import ../state/advice

pub view LeftOut(names: [Name]) {
  <section class="left-out">
    <hgroup>
      <h2>"Left out"</h2>
      <p>"Each of these keeps today's starting time and source."</p>
    </hgroup>
    <ul>
      for name in names {
        <li class="card">
          <span class="name">{name}</span>
          if advice.stage != :applied { <MoveButton move={:put_back} name={name}/> }
        </li>
      }
    </ul>
  </section>
}

// The button goes once it's pressed, so the keyboard goes on from the next like it. After the last,
// that's the first of the other kind. A pointer is left alone, since the focus would scroll the
// page.
fn carry_out(move: Move, name: Name, by_keyboard: Bool = false) {
  alike = "button.{move.name}"
  position = Window.find(alike, "").find_where(it => it.1) else 0
  has_moved = await advice.leave_out_or_put_back(move, name)
  if not has_moved or not by_keyboard { return }
  await next_draw()
  remaining = Window.find(alike, "").size
  if remaining > 0 {
    Window.focus_match(alike, min(position, remaining - 1))
  } else {
    Window.focus_match("button.leave_out, button.put_back", 0)
  }
}

pub view MoveButton(move: Move, name: Name) {
  <button
    class="small ghost {move.name}"
    aria-label="{move.label} {name}"
    data-tip={
      if move == :leave_out { "Don't ask for this change now, and keep the rest" } else { none }
    }
    on.click={await carry_out(move, name, by_keyboard: event.click_count == 0)}
  >
    <Icon name={if move == :leave_out { icons.minus } else { icons.plus }}/>
    {move.label}
  </button>
}

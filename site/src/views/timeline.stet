// The tree of mirrors, with one release traced down it from left to right.
import icons { Icon }
import extra/tree_view
import extra/tree_view/movable
import extra/viewers/trees
import widgets/toasts
import ../state/shift
import ../rules/clock
import ../rules/network { Network }
import ../rules/report { Standing }
import ../rules/risk
import ../rules/timeline { Stretch }
import ../state/editor
import ../state/fingers
import ../state/focus
import ../state/workspace
import ./lane { MirrorLane, OriginLane }

// A longer tree scrolls in a box, so that going to a lane doesn't take the headline off the screen.
const most_unscrolled_mirrors = 13

fn outline_of(network: Network) -> trees.Tree {
  trees.from_records(
    network.hosts(),
    name => trees.Item { id: name, label: name, starts_open: true },
    name => network.mirror(name)?.source,
  )
}

// Roughly how many rems the longest name takes, with its indent and its marks.
fn width_for_names(network: Network, standings: [Standing]) -> Int {
  widths = standings.map(it => {
    risk_mark = if it.spare is none { 0 } else { 3 }
    network.line_to(it.mirror).size + it.mirror.name.char_count() / 2 + risk_mark
  })

  5 + max(widths.max() else 0, network.origin.name.char_count() / 2)
}

fn nest(move: movable.Move) {
  if not fingers.may_drag { return }
  source = move.parent else return toasts.show(
    "Every mirror has to be somewhere under {workspace.network.origin.name}."
  )

  mirror = workspace.network.mirror(move.id) else return
  workspace.change_to(workspace.network.moving(mirror, source, move.before))
}

pub view Timeline() {
  live longest = report.longest(workspace.standings)
  live window = shift.held_window else timeline.window(focus.release, @longest)
  live stops = report.stops(workspace.network, focus.release, focus.pace)
  live lanes = timeline.lanes(workspace.network.origin.name, @stops)
  live names_width = width_for_names(workspace.network, workspace.standings)
  live outline = outline_of(workspace.network)
  live tree = tree_view.tree(
    @outline,
    selected: focus.host,
    selects_branches: true,
    on.select: focus.select(value),
  )
  live is_long = workspace.network.mirrors.size > most_unscrolled_mirrors

  // By itself, the tree only scrolls when the selection changes.
  task show_selected_lane {
    run while @is_long

    await next_draw()
    position = trees.find(@outline, focus.host) else return
    @tree.go_to(position)
  }

  <section class="timeline card" aria-label="Timeline" style.--names-wanted="{@names_width}rem">
    <div class.scrolling={@is_long}>
      <div class="top">
        <ReleasePicker/>
        <Ruler window={@window}/>
      </div>
      <div class="chart">
        <div class="ticks">
          for tick in @window.ticks() {
            <span
              class="gridline"
              class.midnight={timeline.new_day(tick) is not none}
              style.left="{@window.percent(tick)}%"
            ></span>
          }
        </div>
        <movable.Movable tree={@tree} label="Mirrors" into_leaves on.move={nest(value)}>
          view text(row) {
            <HostName name={row.id}/>
            if @lanes.get(row.id) is some(found) {
              <MirrorLane lane={found} window={@window} is_open={row.is_open == true}/>
            } else {
              <OriginLane window={@window} is_open={row.is_open == true}/>
            }
            <WorstDelay name={row.id}/>
          }
        </movable.Movable>
      </div>
    </div>
    if workspace.network.mirrors.is_empty() {
      <div class="empty">
        <p>"Nothing copies from {workspace.network.origin.name} yet."</p>
        <button class="primary" on.click={editor.add_under(workspace.network.origin.name)}>
          "Add the first mirror"
        </button>
      </div>
    } else {
      <Legend/>
    }
  </section>
}

view ReleasePicker() {
  <div class="release">
    <label class="time">
      "A release at"
      <input
        size="5"
        autocomplete="off"
        value={clock.face(focus.release)}
        on.change={if clock.read(value) is some(time) { focus.choose(:at(time)) }}
      />
    </label>
    <input
      type="range"
      aria-label="Release time"
      aria-valuetext={clock.face(focus.release)}
      min="0"
      max={clock.day - 1}
      value={Int(focus.release)}
      on.input={focus.choose(:at(clock.time_of_day(value)))}
    />
    if workspace.can_run_late { <PacePicker/> }
    if focus.standing is not none {
      <div class="segmented" role="group" aria-label="Release to trace for {focus.host}">
        <button aria-pressed={focus.choice == :worst} on.click={focus.choose(:worst)}>
          "Worst case"
        </button>
        <button aria-pressed={focus.choice == :best} on.click={focus.choose(:best)}>
          "Best case"
        </button>
      </div>
    }
  </div>
}

view PacePicker() {
  <div class="segmented" role="group" aria-label="How long copies take">
    <button
      aria-pressed={focus.pace == :on_time}
      data-tip="Every copy on time"
      on.click={focus.set_pace(:on_time)}
    >
      "On time"
    </button>
    <button
      aria-pressed={focus.pace == :late}
      data-tip="Every copy at its longest"
      on.click={focus.set_pace(:late)}
    >
      "Late"
    </button>
  </div>
}

view Ruler(window: Stretch) {
  <div class="ruler" aria-hidden="true">
    <span>"Mirror"</span>
    <span class="figures-title">"Worst delay"</span>
    <div class="ticks">
      for tick in window.ticks() {
        <span class="tick" style.left="{window.percent(tick)}%">
          <span>{clock.face(tick)}</span>
        </span>
      }
    </div>
    <div class="ticks days">
      for tick in window.ticks() {
        name = timeline.new_day(tick) else continue
        <span class="new-day" style.left="{window.percent(tick)}%">{name}</span>
      }
    </div>
  </div>
}

view HostName(name: Str) {
  <span class="host" data-host={name}>
    <span class="name" title={name}>{name}</span>
    if workspace.network.mirror(name)?.is_locked == true {
      <span class="mark" role="img" aria-label="Locked" data-tip="Locked">
        <Icon name={icons.lock}/>
      </span>
    }
    if workspace.standings.first_where(it => it.mirror.name == name)?.spare is some(spare) {
      <span
        class="mark at-risk"
        role="img"
        aria-label={risk.in_words(spare)}
        data-tip={risk.in_words(spare)}
      >
        <Icon name={icons.hourglass}/>
        <small>{clock.span(spare)}</small>
      </span>
    }
    if workspace.overloads.first_where(it => it.host == name) is some(overload) {
      <span
        class="mark danger"
        role="img"
        aria-label="Over its limit{overload.cause()}"
        data-tip="Over its connection limit{overload.cause()}"
      >
        <Icon name={icons.triangle_alert}/>
      </span>
    }
  </span>
}

view WorstDelay(name: Str) {
  if workspace.standings.first_where(it => it.mirror.name == name) is some(standing) {
    <span class="figures number">
      <span class="worst">{clock.span(standing.delays.worst.delay)}</span>
      <small>"release at {clock.face(standing.delays.worst.release)}"</small>
    </span>
  }
}

view Legend() {
  <ul class="legend">
    <li><i class="key-wait"></i>"Waiting for its next copy"</li>
    <li><i class="key-miss"></i>"Waiting after a near miss"</li>
    <li><i class="key-carry"></i>"The copy that brings the release"</li>
    <li><i class="key-copy"></i>"Other copies"</li>
    if workspace.can_run_late and focus.pace == :late {
      <li><i class="key-late"></i>"Running late"</li>
    }
    if workspace.standings.any(it => it.spare is not none) {
      <li>
        <span class="mark at-risk"><Icon name={icons.hourglass}/></span>
        "At risk, with the time to spare"
      </li>
    }
    <li class="hint">"Drag a lane to shift its schedule, or a name to change its source."</li>
  </ul>
}

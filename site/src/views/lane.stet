// One row's part of the timeline.
import ../rules/clock
import ../rules/timeline { Lane, Stretch }
import ../state/focus
import ../state/shift

pub view OriginLane(window: Stretch, is_open: Bool) {
  <span class="lane">
    if is_open { <Link window={window} at={focus.release} part="lower"/> }
    <span class="published" style.left="{window.percent(focus.release)}%"></span>
    <span class="arrival" style.left="{window.percent(focus.release)}%">
      "Released {clock.face(focus.release)}"
    </span>
  </span>
}

pub view MirrorLane(lane: Lane, window: Stretch, is_open: Bool) {
  hop = lane.stop.hop
  usual_duration = lane.stop.mirror.schedule.duration
  due = hop.began + usual_duration
  missed_by = lane.stop.missed_by()

  <span
    class="lane"
    data-host={lane.stop.mirror.name}
    class.missed={missed_by is not none}
    on.pointerdown={
      // The tree would take this as the start of dragging the whole row.
      event.stop_propagation()
      if event.button == 0 { shift.grab(lane.stop, window, event) }
    }
    on.pointermove={shift.pull(event)}
    on.pointerup={shift.let_go()}
    on.pointercancel={shift.cancel()}
  >
    for other in window.copies(lane.stop.schedule) key other.from {
      <Bar
        window={window}
        stretch={other}
        kind={if other.to <= hop.began { "copy" } else { "copy later" }}
      />
    }
    for part in window.late_parts(lane.stop.schedule, usual_duration) key part.from {
      <Bar window={window} stretch={part} kind="late other"/>
    }
    for i, minute in lane.passing key i { <Link window={window} at={minute} part="whole"/> }
    <Link
      window={window}
      at={hop.ready}
      part={if lane.has_next_sibling { "whole" } else { "upper" }}
    />
    if is_open { <Link window={window} at={hop.finished} part="lower"/> }
    <Bar window={window} stretch={Stretch { from: hop.ready, to: hop.began }} kind="wait"/>
    <Bar window={window} stretch={Stretch { from: hop.began, to: hop.finished }} kind="carry"/>
    if hop.finished > due {
      <Bar window={window} stretch={Stretch { from: due, to: hop.finished }} kind="late"/>
    }
    if missed_by is some(minutes) {
      <span
        class="miss"
        style.left="{window.percent(hop.ready)}%"
        style.right="{100.0 - window.percent(hop.began)}%"
      >
        <span>"{minutes} min early"</span>
      </span>
    }
    <span class="arrival" style.left="{window.percent(hop.finished)}%">
      <span class="sr-only">"has it at "</span>
      {clock.face(hop.finished)}
    </span>
  </span>
}

view Bar(window: Stretch, stretch: Stretch, kind: Literal) {
  <span
    class={kind}
    style.left="{window.percent(stretch.from)}%"
    style.width="{window.percent(stretch.to) - window.percent(stretch.from)}%"
  ></span>
}

view Link(window: Stretch, at: Int, part: Literal) {
  <span class="branch {part}" style.left="{window.percent(at)}%"></span>
}

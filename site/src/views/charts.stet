// The two small charts of a whole day.
import ../rules/clock { day }
import ../rules/connections
import ../rules/outline
import ../rules/report { Standing }
import ../rules/route
import ../state/focus
import ../state/workspace

// The delay for each release time. Pressing or dragging on it picks the release to trace.
pub view DelayChart(standing: Standing) {
  var is_pressed = false
  live schedules = workspace.network.route_to(standing.mirror, focus.pace)
  live points = outline.slopes(List.filled_by(day, release => route.delay(@schedules, release)))
  live top = standing.delays.worst.delay
  live traced = route.delay(@schedules, focus.release)

  fn pick(pointer: PointerEvent) {
    minute = (pointer.x * F64(day) / pointer.width).to_int_clamped(0, day - 1)
    focus.choose(:at(clock.time_of_day(minute)))
  }

  <figure class="delays">
    <div
      class="plot"
      on.pointerdown={
        @is_pressed = true
        pick(event)
      }
      on.pointermove={if @is_pressed { pick(event) }}
      on.pointerup={@is_pressed = false}
      on.pointercancel={@is_pressed = false}
    >
      <svg
        viewBox="0 0 {day} {@top}"
        preserveAspectRatio="none"
        role="img"
        aria-label="Delay by release time"
      >
        <polygon points={@points}/>
      </svg>
      <span
        class="marker"
        style.left="{F64(focus.release) * 100.0 / F64(day)}%"
        style.height="{F64(@traced) * 100.0 / F64(@top)}%"
      ></span>
    </div>
    <DayAxis/>
  </figure>
}

pub view LoadChart(host: Str) {
  live loads = connections.daily_load(workspace.network, host)
  live limit = workspace.network.limit_of(host)
  live peak = @loads.max() else 0
  live top = max(@peak, @limit else 1)
  live overload = workspace.overloads.first_where(it => it.host == host)

  <figure class="loads" class.over={@overload is not none}>
    <figcaption>
      "Up to {@peak.with_noun("copy", "copies")} at once, "
      if @limit is some(allowed) { "with a limit of {allowed}." } else { "with no limit." }
      if @overload is some(found) and found.fits_on_time { " It's over{found.cause()}." }
    </figcaption>
    <div class="plot">
      <svg
        viewBox="0 0 {day} {@top}"
        preserveAspectRatio="none"
        role="img"
        aria-label="Connections through the day"
      >
        <polygon points={outline.steps(@loads)}/>
      </svg>
      if @limit is some(allowed) {
        <span class="limit" style.bottom="{F64(allowed) * 100.0 / F64(@top)}%"></span>
      }
    </div>
    <DayAxis/>
  </figure>
}

view DayAxis() {
  <div class="axis" aria-hidden="true">
    for hours in 0..=24 by 6 { <span>"{hours.zero_pad(2)}:00"</span> }
  </div>
}

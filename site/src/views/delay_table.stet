// Every mirror's delays, to sort and search.
import fields
import extra/data_table { DataTable, column }
import ../rules/clock
import ../rules/report { Standing }
import ../state/focus
import ../state/workspace
import ./prose { Prose }

data Row {
  name: Text,
  volunteer: Text,
  source: Text,
  interval: Int,
  best: Int,
  average: Int,
  worst_on_time: Int,
  worst: Int,
  spare: Int?,
  rhythm: Text,
  best_release: Int,
  worst_on_time_release: Int,
  worst_release: Int,
}

Row is fields.Fields

fn row_of(standing: Standing) -> Row {
  (mirror, delays) = (standing.mirror, standing.delays)
  Row {
    name: mirror.name,
    volunteer: mirror.volunteer,
    source: mirror.source,
    interval: mirror.schedule.interval,
    best: delays.best.delay,
    average: delays.average,
    worst_on_time: standing.worst_on_time.delay,
    worst: delays.worst.delay,
    spare: standing.spare,
    rhythm: mirror.schedule.rhythm(),
    best_release: delays.best.release,
    worst_on_time_release: standing.worst_on_time.release,
    worst_release: delays.worst.release,
  }
}

pub view DelayTable() {
  live columns = [
    column("name", "Mirror"),
    column("volunteer", "Volunteer"),
    column("source", "Source"),
    column("interval", "Schedule", searchable: false),
    column("best", "Best delay", numeric: true, searchable: false),
    column("average", "Average", numeric: true, searchable: false),
    column("worst_on_time", "Worst on time", numeric: true, searchable: false),
    column("worst", "Worst delay", numeric: true, searchable: false),
    column("spare", "At risk", searchable: false),
    column("range", "Best to worst", has_data: false),
  ].filter(it => workspace.can_run_late or it.field is not "worst_on_time" | "spare")
  live rows = workspace.standings.map(row_of)
  live table = data_table.table(@rows, row => row.name, @columns, default_sort: "-worst")
  live longest = report.longest(workspace.standings)

  fn percent(minutes: Int) -> F64 { F64(minutes) * 100.0 / F64(max(@longest, 1)) }

  <div class="delay-table card">
    <DataTable table={@table} label="Delays" empty="There are no mirrors yet.">
      view cell(row, field) {
        match field {
          "name" => <button
            class="link"
            aria-label="Trace the worst case for {row.name}"
            on.click={focus.show_worst(row.name)}
          >
            {row.name}
          </button>
          "interval" => <span><Prose text={row.rhythm}/></span>
          "best" => <Delay minutes={row.best} release={row.best_release}/>
          "average" => <span class="delay">{clock.span(row.average)}</span>
          "worst_on_time" => <Delay
            minutes={row.worst_on_time}
            release={row.worst_on_time_release}
          />
          "worst" => <Delay minutes={row.worst} release={row.worst_release}/>
          "spare" => if row.spare is some(spare) {
            <span class="at-risk">"{clock.span(spare)} to spare"</span>
          }
          "range" => <span class="range">
            <span
              style.left="{percent(row.best)}%"
              style.width="{percent(row.worst - row.best)}%"
            ></span>
          </span>
          else => "{@table.cell_text(row, field)}"
        }
      }
    </DataTable>
  </div>
}

view Delay(minutes: Int, release: Int) {
  <span class="delay">
    "{clock.span(minutes)} " <small>"release at {clock.face(release)}"</small>
  </span>
}

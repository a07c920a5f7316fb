// The shape of a chart that has a value for each minute of the day.

// The corners of the area under `values`, as an SVG polygon's points. A run of values that rise or
// fall evenly needs only its ends.
pub fn slopes(values: [Int]) -> Text {
  var points = "0,0"
  for at, value in values {
    is_inside_run = 0 < at < values.size - 1 and value - values[at - 1] == values[at + 1] - value
    if not is_inside_run { points.add(" {at},{value}") }
  }

  points + " {values.size - 1},0"
}

// The same for values that each hold for their whole minute.
pub fn steps(values: [Int]) -> Text {
  var points = "0,0", level = 0
  for at, value in values + [0] {
    if value != level { points.add(" {at},{level} {at},{value}") }
    level = value
  }

  points
}

expect slopes([3, 2, 1, 5, 4, 3]) == "0,0 0,3 2,1 3,5 5,3 5,0"
expect steps([0, 1, 1, 2]) == "0,0 1,0 1,1 3,1 3,2 4,2 4,0"

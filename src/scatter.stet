// Where the trials touched down, measured from the site that each was aiming for.
import vectors { Vec2 }
import ./campaign { Trial }
import ./layout { columns, fixed }
import ./mission { Mission }
import ./spread

fn axis_cells(offsets_m: [F64]) -> List<Text> {
  if offsets_m.is_empty() { return ["-", "-"] }
  [
    fixed(spread.mean(offsets_m), 1),
    if spread.deviation(offsets_m) is some(m) { fixed(m, 1) } else { "-" },
  ]
}

fn sites_table(plan: Mission, trials: [Trial]) -> Text {
  var rows: List<List<Text>> = [
    ["site", "radius", "trials", "safe", "downrange", "sd", "crossrange", "sd"],
  ]

  for index, site in plan.sites {
    verdicts = trials.map(trial => trial.verdict).filter(verdict => verdict.site == index)
    offsets = verdicts.filter_map(verdict => verdict.touchdown?.offset_m)
    var row: List<Text> = [
      site.name,
      "{site.radius_m}",
      verdicts.size.with_commas(),
      verdicts.count(verdict => verdict.outcome is :safe).with_commas(),
    ]

    rows.push(row + axis_cells(offsets.map(it => it.x)) + axis_cells(offsets.map(it => it.y)))
  }

  columns(rows, [0])
}

// The cells on each side of the plot's center. A character is about twice as tall as it's wide.
const half_width = 24
const half_height = 12

data Point { offset_m: Vec2<F64>, is_safe: Bool }
data Cell { count: Int = 0, has_failure: Bool = false }

// Returns the first of 1, 2, 3, 5, 10, 20 and so on that's at least `meters`.
fn round_reach(meters: F64) -> F64 {
  var decade = 1.0
  loop {
    for step in [1.0, 2.0, 3.0, 5.0] {
      if step * decade >= meters { return step * decade }
    }

    decade *= 10.0
  }
}

fn Cell.mark(self, most: Int) -> Str {
  if @has_failure {
    "x"
  } else if @count * 3 <= most {
    "."
  } else if @count * 3 <= most * 2 {
    "o"
  } else {
    "@"
  }
}

fn plot(points: [Point]) -> Text {
  // A few wild misses mustn't shrink the rest to a dot.
  distances = points.map(point => point.offset_m.max_abs_component()).sorted_by(meters => meters)
  reach_m = round_reach(1.5 * spread.percentile(distances, 90))
  var cells = Map<(Int, Int), Cell>(), beyond = 0
  for point in points {
    if point.offset_m.max_abs_component() > reach_m {
      beyond += 1
      continue
    }

    column = (point.offset_m.x / reach_m * F64(half_width)).round().to_int() else panic("in reach")
    row = (point.offset_m.y / reach_m * F64(half_height)).round().to_int() else panic("in reach")
    edit cell = cells.get_or_insert((row, column), Cell {})
    cell.count += 1
    if not point.is_safe { cell.has_failure = true }
  }

  most = cells.values().map(cell => cell.count).max() else panic("most points are in reach")
  border = "  +{"-".repeat(half_width)}+{"-".repeat(half_width)}+\n"
  var text = border
  for row in reverse -half_height..=half_height {
    edge = if row == 0 { "+" } else { "|" }
    text.add("  {edge}")
    for column in -half_width..=half_width {
      text.add(if cells.get((row, column)) is some(cell) { cell.mark(most) } else { " " })
    }

    text.add("{edge}\n")
  }

  text.add(border)
  text.add(
    "  Each edge is {reach_m} m from the center. Downrange is right, and crossrange is up.\n"
  )
  text.add(
    "  . o @ are few to many safe landings, and x has a failure. Beyond the edges: {beyond.with_commas()}.\n"
  )
  text
}

pub fn section(plan: Mission, trials: [Trial]) -> Text {
  points = trials.filter_map(trial => {
    Point {
      offset_m: try trial.verdict.touchdown?.offset_m,
      is_safe: trial.verdict.outcome is :safe,
    }
  })

  picture = if points.is_empty() { "" } else { "\n{plot(points)}" }
  "Scatter about each site, in meters: the mean and the standard deviation\n{sites_table(plan, trials)}{picture}"
}

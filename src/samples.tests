// Missions for the tests to fly, and a helper for reading reports.
import ./mission { Amount, Hazard, Mission }

pub const example_json: Str = embed "../examples/kalpana.json"

pub fn example() -> Mission {
  mission.parse(example_json) catch e { panic("{e}") }
}

// The example, with no errors or hazards.
pub fn perfect() -> Mission { example().ideal() }

// Its engine and its camera vary so much that trials end in several ways.
pub fn risky() -> Mission {
  var plan = example().without_hazards()
  plan.errors.specific_impulse_percent = 5.0
  plan.errors.terrain_camera_m.bias = 20.0
  plan
}

// Adds a crater that covers the middle of a site.
pub fn with_crater(take plan: Mission, site: Int, visible_below_m: Amount) -> Mission {
  plan.sites[site].hazards.push(Hazard { name: "a crater", radius_m: 20.0, visible_below_m })
  plan
}

// The rest of the report's first line that begins with this label, split into words.
pub fn cells(report: Str, label: Str) -> List<Text> {
  for line in report.lines() {
    if line.trim().strip_prefix(label) is some(rest) { return rest.words().map(word => "{word}") }
  }

  panic("the report has no such line")
}

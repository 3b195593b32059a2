// Missions for the tests to fly.
import ./mission { Mission }

pub const example_json: Str = embed "../examples/kalpana.json"

pub fn example() -> Mission {
  mission.parse(example_json) catch e { panic("{e}") }
}

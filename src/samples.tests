// Missions for the tests to fly.
import ./mission { Mission }

pub const example_json: Str = embed "../examples/kalpana.json"

pub fn example() -> Mission {
  mission.parse(example_json) catch e { panic("{e}") }
}

// The example, with no errors.
pub fn perfect() -> Mission { Mission { ..example(), errors: example().errors.zeroed() } }

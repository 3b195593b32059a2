import ./samples

// Returns what's wrong with the example once part of its text has been replaced.
fn complaint(part: Str, replacement: Str) -> Text {
  expect samples.example_json.contains(part)
  _ = parse(samples.example_json.replace(part, replacement)) catch e { return "{e}" }
  "nothing"
}

test "the start is measured from the primary site" {
  var moved = parse(samples.example_json)
  moved.sites.swap(0, 1)
  downrange_m = 120.0 - 745_000.0 / (90.0 / 1_737_400.0).cos()
  expect moved.planned_start()
    == State { position: vec3(downrange_m, 90.0, 30_000.0), velocity: vec3(1680.0, 0.0, 0.0) }
}

test "a number that's out of range is refused, with its place" {
  expect complaint(`"dry_kg": 785`, `"dry_kg": 0`)
    == `"lander.dry_kg": must be from 0.001 to 10,000,000`
  expect complaint(`"seconds": 12`, `"seconds": 0`) == `"phases[2].seconds": must be 1 to 7200`
  expect complaint(`"fuel_kg": 965`, `"fuel_kg": 1e300`).starts_with(`"lander.fuel_kg"`)
}

test "a misspelled name is refused" {
  expect complaint(`"sink_m_s": 61`, `"sink_ms": 61`).contains("Did you mean sink_m_s?")
}

test "a mission that contradicts itself is refused" {
  expect complaint(`"min_n": 800`, `"min_n": 3401`) == `"lander.throttle": min_n is above max_n`
  expect complaint(`"reserve_kg": 25`, `"reserve_kg": 966`)
    == `"lander": reserve_kg is more than fuel_kg`
  expect complaint(`"diversion_floor_m": 5`, `"diversion_floor_m": 10`)
    .ends_with("diversion_floor_m must be below the end of every phase")
  expect complaint(`"downrange_m": 4,`, `"downrange_m": 400,`)
    == `"sites[0]": has a hazard that lies outside it`
  expect complaint(`"Bela"`, `"Asha"`)
    == `"sites": must list one site or more, with different names`
  expect complaint(`"altitude_m": 10,`, `"altitude_m": 10, "short_of_site_m": 5,`)
    == `"phases": must end directly above the site, with no forward speed`
}

test "a name can't hide in a report, or break its lines" {
  expect complaint(`"Bela"`, each(`" "`, `"a\nb"`, `"\u001b[2J"`))
    == `"sites[1].name": must be one line of text, and not blank`
}

test "a phase's tilt limit is from 1 to 89 degrees" {
  part = `"seconds": 12`
  expect complaint(part, part + `, "max_tilt_deg": ` + each("1", "89")) == "nothing"
  expect complaint(part, part + `, "max_tilt_deg": ` + each("0.99", "89.01"))
    == `"phases[2].max_tilt_deg": must be from 1 to 89`
}

test "a turn limit is from 0.1 to 720 degrees a second" {
  part = `"dry_kg": 785`
  expect complaint(part, part + `, "max_turn_deg_s": ` + each("0.1", "720")) == "nothing"
  expect complaint(part, part + `, "max_turn_deg_s": ` + each("0.09", "720.01"))
    == `"lander.max_turn_deg_s": must be from 0.1 to 720`
}

test "a limit on the tilt at touchdown is from 1 to 89 degrees" {
  part = `"dry_kg": 785`
  expect complaint(part, part + `, "max_touchdown_tilt_deg": ` + each("1", "89")) == "nothing"
  expect complaint(part, part + `, "max_touchdown_tilt_deg": ` + each("0.99", "89.01"))
    == `"lander.max_touchdown_tilt_deg": must be from 1 to 89`
}

fn complaint_about_preferring(value: Str) -> Text {
  complaint(`"sites":`, `"preferred_site": ` + value + `, "sites":`)
}

test "a preferred site is exactly the name of a site other than the primary one" {
  expect complaint_about_preferring(each(`"Bela"`, `"Disha"`)) == "nothing"
  expect complaint_about_preferring(each(`"Asha"`, `"charu"`, `"Charu "`, `"Char"`, `"a crater"`))
    .ends_with("preferred_site must be the name of a listed site other than the primary one")
}

test "a preferred site that isn't a name at all is refused, with its place" {
  expect complaint_about_preferring(each(`""`, `"a\nb"`, "2", `["Charu"]`))
    .starts_with(`"preferred_site"`)
}

test "the second example is the first, with limits" {
  var plan = Mission { ..samples.example(), name: samples.limited().name }
  plan.lander.max_turn_deg_s = 10.0
  plan.lander.max_touchdown_tilt_deg = 10.0
  for edit phase in plan.phases[2..] { phase.max_tilt_deg = 30.0 }
  expect plan == samples.limited()
}

// These tests run the real main on a simulated machine.
import server/scenarios { CommandResult, run_command, start_command, write_file }
import ./recorded
import ./samples

fn with_tool(scene: fn()) {
  scenarios.run(main, autostart: false, files: [("m.json", samples.example_json)], scene)
}

fn refusal(message: Str) -> CommandResult {
  CommandResult { exit_code: 2, stderr: "lunar-descent: {message}\n" }
}

// Runs a command on golden/NAME.json, and expects golden/NAME.txt.
fn expect_golden(name: Str, arguments: Str) {
  with_tool(() => {
    write_file("m.json", recorded.source(name))
    expect run_command(arguments) == CommandResult { stdout: recorded.output(name) }
  })
}

// The command line and the mission file

test "run flies the trials that are asked for" with scenarios {
  with_tool(() => {
    expect run_command("run m.json --trials 3 --seed -4")
      == CommandResult { stdout: report.run(samples.example(), -4, 3) }
  })
}

test "budget flies the trials that are asked for" with scenarios {
  with_tool(() => {
    expect run_command("budget m.json --trials 2 --seed 5")
      == CommandResult { stdout: budget.budget(samples.example(), 5, 2) }
  })
}

test "replay shows the trial that's asked for" with scenarios {
  with_tool(() => {
    expect run_command("replay m.json 3 --seed 9 --every 500")
      == CommandResult { stdout: replay.replay(samples.example(), 9, 3, 500) }
  })
}

test "a mission that's missing or wrong is refused" with scenarios {
  with_tool(() => {
    expect run_command("replay x 1") == refusal("x: no such file or folder")
    write_file("bad.json", samples.example_json.replace(`"min_n": 800`, `"min_n": 4000`))
    expect run_command("replay bad.json 1")
      == refusal(`bad.json: "lander.throttle": min_n is above max_n`)
  })
}

test "a misspelled name is a wrong mission" with scenarios {
  with_tool(() => {
    write_file("m.json", recorded.source("short-of-fuel").replace(`"sink_m_s"`, `"sink_ms"`))
    expect run_command("budget m.json") == refusal(
      `m.json: "phases[0].to": line 14: sink_ms isn't allowed here. Did you mean sink_m_s?`
    )
  })
}

test "a tilt limit of 90 degrees is a wrong mission" with scenarios {
  with_tool(() => {
    write_file(
      "m.json",
      recorded.source("held-upright").replace(`"max_tilt_deg": 25`, `"max_tilt_deg": 90`),
    )
    expect run_command("run m.json")
      == refusal(`m.json: "phases[0].max_tilt_deg": must be from 1 to 89`)
  })
}

test "preferring an unlisted site, or the primary one, is a wrong mission" with scenarios {
  (name, arguments) = each((`"charu"`, "run m.json"), (`"Asha"`, "replay m.json 1"))
  with_tool(() => {
    field = `"preferred_site": `
    write_file("m.json", recorded.source("trusted-backup").replace(field + `"Charu"`, field + name))
    expect run_command(arguments) == refusal(
      "m.json: preferred_site must be the name of a listed site other than the primary one"
    )
  })
}

test "a wrong command line is refused" with scenarios {
  with_tool(() => {
    for arguments in [
      "",
      "run m.json --trials 0",
      "replay m.json",
      "replay m.json 0",
      "replay m.json 1 --every 0",
    ] {
      result = run_command(arguments)
      expect result.exit_code == 2 and result.stdout == ""
    }
  })
}

test "a reader that goes away ends the tool quietly" with scenarios {
  with_tool(() => {
    process = start_command("replay m.json 1 --every 1")
    process.close_output()
    expect process.wait_for_exit(1m) == 141
  })
}

// Tilt and turning

test "a lander keeps to each phase's tilt limit, even if it then misses its gates" with scenarios {
  expect_golden("held-upright", "replay m.json 1 --every 3")
}

test "a lander that turns slowly overshoots, and comes back" with scenarios {
  expect_golden("slow-turn", "replay m.json 1 --every 2")
}

// Sensors

test "a velocimeter that's never read doesn't crash the lander by its bias" with scenarios {
  expect_golden("no-velocimeter", "replay m.json 7 --every 200")
}

// Choosing a site

test "the first listed of two sites that cost the same is chosen" with scenarios {
  expect_golden("tied-sites", "replay m.json 1 --every 20")
}

test "a crater rules out a site whose edge it only just reaches" with scenarios {
  expect_golden("wide-crater", "replay m.json 1 --every 20")
}

test "a lander that can't afford another site carries on to its own" with scenarios {
  expect_golden("short-of-fuel", "replay m.json 1 --every 20")
}

test "a lander diverts to the preferred site, though another would leave more fuel" with scenarios {
  expect_golden("trusted-backup", "replay m.json 1 --every 10")
}

test "a lander with limits diverts to the preferred site too" with scenarios {
  expect_golden("farthest-backup", "replay m.json 1 --every 10")
}

test "a preferred site that's out of reach is passed over" with scenarios {
  expect_golden("preference-out-of-reach", "replay m.json 1 --every 20")
}

test "a preferred site that's ruled out in the same second is passed over" with scenarios {
  expect_golden("both-ruled-out", "replay m.json 1 --every 10")
}

test "a preferred site that's ruled out on the way is left for the cheapest" with scenarios {
  expect_golden("ruled-out-on-the-way", "replay m.json 1 --every 10")
}

test "a hazard at another site starts no diversion to the preferred one" with scenarios {
  expect_golden("hazard-elsewhere", "replay m.json 1 --every 20")
}

test "a run's trials divert to the preferred site" with scenarios {
  expect_golden("twenty-preferring", "run m.json --trials 20")
}

// Choosing a gate, and when to reach it

test "a diversion from the final descent climbs back to the last gate" with scenarios {
  expect_golden("back-up-to-the-gate", "replay m.json 1 --every 10")
}

test "a lander waits until it can skip a gate that would lead it into the ground" with scenarios {
  expect_golden("into-the-ground", "replay m.json 1 --every 20")
}

test "a lander skips a gate that would lead it only a little below the floor" with scenarios {
  expect_golden("under-the-floor", "replay m.json 1 --every 20")
}

test "a second diversion arrives on time, however slow the first one was" with scenarios {
  expect_golden("second-diversion", "replay m.json 1 --every 20")
}

test "a second diversion leaves the fuel for a third" with scenarios {
  expect_golden("third-diversion", "replay m.json 1 --every 25")
}

test "a second diversion whose gate is overdue is timed from now" with scenarios {
  expect_golden("already-late", "replay m.json 1 --every 25")
}

// Rehearsals

test "a diversion whose rehearsal lands too hard is no path" with scenarios {
  expect_golden("no-room-to-brake", "replay m.json 1 --every 10")
}

test "a leg that fails its rehearsal doesn't hide a slower one" with scenarios {
  expect_golden("gentler-diversion", "replay m.json 1 --every 3")
}

test "a replay says so if the routes that it could afford failed their rehearsals" with scenarios {
  expect_golden("too-hard-a-landing", "replay m.json 1 --every 20")
}

test "last chances and predicted margins are rehearsed too" with scenarios {
  expect_golden("earlier-last-chance", "run m.json --trials 1")
}

// Outcomes and budgets

test "a replay follows a lander that's left in orbit until it's given up" with scenarios {
  expect_golden("left-in-orbit", "replay m.json 1 --every 3600")
}

test "a run whose trials are all left in orbit has every section" with scenarios {
  expect_golden("all-left-in-orbit", "run m.json --trials 2")
}

test "a run counts the trials that tipped over, and shows the tilt at touchdown" with scenarios {
  expect_golden("narrow-legs", "run m.json --trials 8")
}

test "budget counts a flight that tipped over as lost" with scenarios {
  expect_golden("still-leaning", "budget m.json --trials 3")
}

test "budget shows what the fuel gauge and the camera's misses cost over hazards" with scenarios {
  expect_golden("doubtful-gauge", "budget m.json --trials 40")
}

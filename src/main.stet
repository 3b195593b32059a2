// The command line. Only this module reads a file or prints.
import cli
import io
import system
import ./budget
import ./campaign { TrialNumber }
import ./mission { Seconds }
import ./replay
import ./report

// Rehearses a lunar landing that a mission file describes.
type Command =
  | run(mission: cli.File, RunOptions)  // fly many trials, and report on them
  | budget(mission: cli.File, RunOptions)  // show what each error costs by itself
  | replay(mission: cli.File, trial: TrialNumber, ReplayOptions)  // show one trial's flight

data RunOptions {
  trials: TrialNumber = 1000,  // how many trials to fly
  seed: Int = 1,               // the same seed gives the same trials
}

data ReplayOptions {
  seed: Int = 1,    // the seed of the run that the trial belongs to
  every: Seconds?,  // show a row this often
}

Command is cli.Cli
RunOptions is cli.Cli
ReplayOptions is cli.Cli { every as "--every SECONDS" }

data BadMission { message: Text }

fn load(file: cli.File) -> mission.Mission {
  source = io.read(file.path()) catch e { fail BadMission { message: e.unquoted() } }
  mission.parse(source) catch e { fail BadMission { message: "{file.path()}: {e}" } }
}

fn carry_out(command: Command) -> Text {
  match command {
    :run(file, options) => report.run(load(file), options.seed, options.trials)
    :budget(file, options) => budget.budget(load(file), options.seed, options.trials)
    :replay(file, trial, options) => replay.replay(load(file), options.seed, trial, options.every)
  }
}

fn main() -> u8 {
  command = cli.read<Command>("lunar-descent") catch e { return cli.report(e) }
  output = carry_out(command) catch e {
    return io.report(2, "lunar-descent: {system.unquoted_line(e.message)}")
  }

  io.with_stdout(add => add(output)) catch e {
    return io.report(3, "lunar-descent: output was lost: {e}")
  }

  0
}

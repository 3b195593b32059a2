import vectors { vec2 }
import ./outcome { Outcome, Touchdown }
import ./results { cells }
import ./samples

fn landing(site: Int, x: F64, y: F64, outcome: Outcome = :safe) -> Trial {
  var trial = campaign.fly_trial(samples.perfect(), 1, 1)
  touchdown = trial.verdict.touchdown else panic("it lands")
  trial.verdict.outcome = outcome
  trial.verdict.site = site
  trial.verdict.touchdown = Touchdown { ..touchdown, offset_m: vec2(x, y) }
  trial
}

test "each site has its own scatter, which includes its failures" {
  trials = [
    landing(0, 1.0, -4.0),
    landing(0, 3.0, 0.0),
    landing(0, 5.0, -8.0, :crashed),
    landing(2, 7.0, 9.0),
  ]
  report = section(samples.example(), trials)
  expect cells(report, "Asha") == ["30", "3", "2", "3.0", "2.0", "-4.0", "4.0"]
  expect cells(report, "Bela") == ["25", "0", "0", "-", "-", "-", "-"]
  expect cells(report, "Charu") == ["40", "1", "1", "7.0", "-", "9.0", "-"]
}

test "the plot puts downrange to the right and crossrange up, and counts what it leaves out" {
  var points = List.filled(30, Point { offset_m: vec2(6.0, 0.0), is_safe: true })
  points.push(Point { offset_m: vec2(-10.0, 10.0), is_safe: false })
  points.push(Point { offset_m: vec2(0.0, -5.0), is_safe: true })
  points.push(Point { offset_m: vec2(9000.0, 0.0), is_safe: false })
  picture = plot(points)
  lines = picture.lines()
  expect lines[1].find('x') == 3
    and lines[13].find('@') == 3 + 24 + 14
    and lines[19].find('.') == 27
  expect picture.contains("Each edge is 10 m") and picture.contains("Beyond the edges: 1.")
}

// These tests fly the pilot with flawed sensors.
import random
import ./briefing { Briefing }
import ./generated { Doubling }
import ./mission { Amount, Mission }
import ./pilot { Pilot }
import ./samples
import ./signals { Readings }
import ./world { World }

type Instrument = altimeter | velocimeter | terrain_camera

fn Instrument.fitted(self, take plan: Mission, sensor: mission.Sensor) -> Mission {
  match self {
    :altimeter => plan.errors.altimeter_m = sensor
    :velocimeter => plan.errors.velocimeter_m_s = sensor
    :terrain_camera => plan.errors.terrain_camera_m = sensor
  }

  plan
}

fn Instrument.is_in(self, readings: Readings) -> Bool {
  match self {
    :altimeter => readings.altitude_m is not none
    :velocimeter => readings.velocity is not none
    :terrain_camera => readings.ground_position is not none
  }
}

// Flies with a perfect sensor and a flawed one side by side. Its range is from 0 to 4,095 m.
test "a sensor's errors change nothing in a flight before its first reading" (
  instrument: Instrument,
  bias: mission.Spread,
  noise: mission.Spread,
  range: Doubling,
  seed: u16,
) {
  below_m = Amount(2.0.powi(range) - 1.0)
  perfect = instrument.fitted(samples.example(), mission.Sensor { below_m })
  flawed = instrument.fitted(samples.example(), mission.Sensor { bias, noise, below_m })
  var world = World(perfect, random.new(seed)), pilot = Pilot(Briefing(perfect))
  var other_world = World(flawed, random.new(seed)), other_pilot = Pilot(Briefing(flawed))
  for _ in 0..Briefing(perfect).tick_limit() {
    _ = world.advance(pilot.steer())
    _ = other_world.advance(other_pilot.steer())
    expect other_world.state == world.state
    readings = world.measure()
    if world.state.altitude_m() <= 0.0 or instrument.is_in(readings) { break }
    pilot.observe(readings)
    other_pilot.observe(other_world.measure())
    expect other_pilot.situation() == pilot.situation() and other_pilot.log == pilot.log
  }
}

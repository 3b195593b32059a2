#!/bin/sh
# Tests the output and exit codes of the built program, $PROGRAM. It runs in an empty folder.
set -eu
cp "$(dirname "$0")/../examples/kalpana.json" mission.json

# A run repeats exactly, and its outcomes add up to its trials.
"$PROGRAM" run mission.json --trials 900 --seed 4 > report
"$PROGRAM" run mission.json --trials 900 --seed 4 | cmp - report
test "$(awk '/^Outcomes/ { on = 1; next } /^  total/ { exit } on { sum += $(NF - 1) } END { print sum }' report)" = 900

# The worst trial can be replayed by its number.
sed -n '/^Trial /,$p' report > worst
"$PROGRAM" replay mission.json "$(awk '{ print $2; exit }' worst)" --seed 4 | cmp - worst

"$PROGRAM" budget mission.json --trials 50 > budget
grep -q '^  all errors and hazards' budget

# The second example's thousand trials, with all their rehearsals.
cp "$(dirname "$0")/../examples/kalpana-limited.json" limited.json
"$PROGRAM" run limited.json > limited
grep -q '^  total  *1,000$' limited
grep -q '^  tipped over ' limited

# The most trials that a run allows, of a drop that's over in a second.
cat > drop.json <<'END'
{
  "name": "Drop",
  "lander": {
    "dry_kg": 100, "fuel_kg": 10, "reserve_kg": 1, "throttle": { "min_n": 50, "max_n": 400 },
    "specific_impulse_s": 300, "max_sink_m_s": 2, "max_ground_speed_m_s": 0.5
  },
  "start": { "altitude_m": 1.2, "sink_m_s": 1 },
  "phases": [{ "name": "drop", "seconds": 1, "to": { "altitude_m": 0.2, "sink_m_s": 1 } }],
  "final_descent_m_s": 1,
  "diversion_floor_m": 0,
  "errors": { "start_velocity_m_s": 0.2, "velocimeter_m_s": { "below_m": 0 } },
  "sites": [{ "name": "Pad", "downrange_m": 0, "crossrange_m": 0, "radius_m": 5 }]
}
END
"$PROGRAM" run drop.json --trials 1000000 > large
grep -q '^  total  *1,000,000$' large

code=0
"$PROGRAM" replay missing.json 1 2> err || code=$?
test "$code" = 2
grep -q 'no such file or folder' err

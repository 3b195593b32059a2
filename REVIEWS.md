# Reviews
Each review describes the program at the commit that it names. Both bugs, and gaps 3, 7 and 8, have since been mended. The owner has left the other gaps as they are.

## 2027-01-08, at 7ad740f
One bug was found, and four gaps are left for the owner to decide.

### Bug: a second diversion takes as long as the one that it replaces, and wastes fuel
Save this as m.json, and run `tmp/main replay m.json 1`. It has no errors.

```json
{
  "name": "Second diversion",
  "lander": {
    "dry_kg": 785, "fuel_kg": 110, "reserve_kg": 25, "throttle": {"min_n": 800, "max_n": 3400},
    "specific_impulse_s": 310, "max_sink_m_s": 2, "max_ground_speed_m_s": 0.5
  },
  "start": {"altitude_m": 150},
  "phases": [{"name": "descent", "seconds": 55, "max_tilt_deg": 30, "to": {"altitude_m": 10, "sink_m_s": 1}}],
  "final_descent_m_s": 1,
  "diversion_floor_m": 5,
  "preferred_site": "Disha",
  "sites": [
    {"name": "Asha", "downrange_m": 0, "crossrange_m": 0, "radius_m": 30,
      "hazards": [{"name": "a crater", "radius_m": 12, "visible_below_m": 200}]},
    {"name": "Bela", "downrange_m": 120, "crossrange_m": 90, "radius_m": 25},
    {"name": "Charu", "downrange_m": -200, "crossrange_m": -570, "radius_m": 40},
    {"name": "Disha", "downrange_m": 3600, "crossrange_m": 1500, "radius_m": 100,
      "hazards": [{"name": "boulders", "radius_m": 12, "visible_below_m": 149}]}
  ]
}
```

**What it did.** The lander leaves for Disha at 1 s, sees its boulders at 5 s, and diverts to Bela, 144 m away. It then takes until 168 s to reach Bela's gate, and lands with a margin of **3.86 kg**.

**The right answer** is to reach that gate at 55 s, as the mission plans, with a margin of **54.46 kg**. README.md says that the lander looks for the cheapest path, and NOTES.md only forbids arriving "sooner than the plan would have". A scratch build that was offered that leg accepted it, rehearsal included, and landed safely. Without `preferred_site`, the committed program gets there at 55 s too, with 54.58 kg. So four seconds toward Disha cost twice the reserve. "The plan" could be read as the abandoned diversion, but I can't see an owner wanting that. All 24 given cases match either way.

**It can change the outcome.** Give Bela the hazard `{"name": "a slope", "radius_m": 8, "visible_below_m": 60}`. The program says "can't afford Charu (predicted margin -7.92 kg)" and lands on the slope. By the 55 s leg, it lands safely at Charu with 27.87 kg.

### Gaps for the owner to decide
The first three start from m.json without its `max_tilt_deg`.

1. **"No path" can be reported where there is one.** Keep only Asha and Bela, with no preference. Put Bela at 5092 m downrange and 789 m crossrange, make the crater visible below 86 m, and set `fuel_kg` to 171 and `max_n` to 2500. The lander has "no path" and lands on the crater. Yet a leg of 124 s passes every check, and lands safely with a margin of 54.76 kg. Trying delays about a second apart saved 22 of the 1,014 landings on a hazard in 3,000 generated missions. The ticket on limits kept the coarser steps, which README.md now mentions. Should they be finer?
2. **A preferred site can be passed over before its last chance** (the open question in NOTES.md). Set `fuel_kg` to 100, make the crater visible below 14 m, and put Disha at 158 m and -1204 m, with no hazard. `run` gives Disha's last chance as 10.0 m. The lander sees the crater at 13.9 m, and goes to Bela without saying why. With Bela and Charu deleted, it leaves for Disha 2 s later, and lands with a margin of 14.14 kg. Should it wait, or the replay give the reason?
3. **With no limits, a diversion into the ground is shown as affordable.** Remove the preference, and put two phases first: a 12 s hover at 150 m, and 30 s to a gate at 30 m that sinks at 6 m/s. The lander diverts with a "predicted margin 35.19 kg", and crashes at 3.49 m/s. It would have crashed had it stayed, too. Should later phases be held to the floor?
4. **One slightly wrong number can turn seconds into hours.** Give the second example a `final_descent_m_s` of 2.1, just over its sink limit. Four trials took 101 s on four cores, where 1,000 usually take 5 s. README.md warns of this, and the owner has settled the search. Should the command warn too? It prints nothing while it runs.

### What else was tried, and held
- Those 3,000 missions had no errors, and about a third had limits. All 1,986 diversions landed softly on their sites, within 0.5 kg of the prediction. One, accepted with 0.01 kg to spare, used the reserve, as NOTES.md allows. A search that never stops early changed no outcome.
- 2,500 copies of the examples with extreme numbers gave no panic or NaN. About half were refused, and seven with limits were stopped after 10 s.
- 500 mixes of the first example's errors, 100 trials each over clear ground, all landed safely.
- Files that were cut short, doubled, nested, empty or not UTF-8, repeated keys, a byte order mark, names in Indian scripts, wrong preferred sites, the ends of each option's range, and a full disk.
- In the second example, a preference left the last chances and predicted margins alone, and `replay` matched the report's worst trial.
- A million trials of a short mission took 59 s, and added up.

## 2027-01-08, at 0971147
This review looked where the one above didn't. It found one more bug, and four more gaps.

### Bug: the bias of a velocimeter that never gives a reading crashes a quarter of the trials
To rehearse a landing without the velocimeter, change its line in examples/kalpana.json to this, and `run` that mission:

```json
"velocimeter_m_s": { "bias": 0.5, "below_m": 0 },
```

**What it did.** It reports 737 safe landings and **251 crashes**, with no warning. A bias of 0.25 gives 62 crashes. Even the example's own 0.05 raises the worst ground speed from 0.27 to 0.37 m/s. `budget` then blames the wrong sensor: the velocimeter costs nothing, and the terrain camera has 208 trials that aren't safe.

**The right answer** is the report that a bias of 0 gives, with 987 safe landings and **no crashes**. README.md says that a sensor works only below its `below_m`, so this one is never read, and the size of its error can't matter. That already holds for its noise, and for the bias and noise of the altimeter and the terrain camera. NOTES.md's line on the filter's tuning is only about `budget`.

### Gaps for the owner to decide
Gaps 5 to 7 start from m.json above, with only Asha and Bela, no preference and no `max_tilt_deg`.

5. **A high last gate makes an easy diversion unaffordable,** since NOTES.md has the lander go back up to it. Set `fuel_kg` to 85, `max_sink_m_s` to 3, and the sink at the start, at the gate and in the final descent to 2. Make the crater visible below 60 m. With the gate at 10 m after 70 s, the lander reaches Bela with a margin of 24.36 kg. With it at 140 m after 5 s, the approach is the same, but it "can't afford Bela" and lands on the crater. Bela's last chance goes from 10 m to 76 m. README.md doesn't mention the climb. Should a diversion be able to stay low?
6. **A last chance on the way up looks better, the earlier it comes.** Start at 10 m, 1,000 m short of the site. Put a 50 s phase first, to a gate at 200 m that's 500 m short at 20 m/s. Put Bela at -2500 m and 0 m, and give the hazard camera a `range_m` of 100. With 90 kg of fuel, Bela's last chance is 163.7 m. With 83 kg it's 88.0 m, which the columns rank as better. Yet that lander sees the crater at 109.4 m, and is 27.20 kg short. Only "seconds to go" shows the truth. Should the report mark such a last chance?
7. **"Can't afford" is shown where more fuel doesn't help.** Set `max_turn_deg_s` to 10 and `final_descent_m_s` to 2.1, so that the landing is too hard. The replay says "can't afford Bela (predicted margin -3.74 kg)". With 190 kg more fuel it says -5.30 kg. README.md warns that a negative margin doesn't show that a route could be flown, but a navigator would still read this as a few kilograms short. Should it say that the affordable routes failed their rehearsals?
8. **`budget` hides what the hazard camera and the fuel gauge cost.** Give the first example a `miss_chance` of 0.5. It has no row, "all errors" has no unsafe trials and "hazards alone" has 10, but both together have 146. With a `fuel_gauge_kg` of 15 instead, the gauge's row has none, and the last row goes from 13 to 40. Should these two have rows that are flown with the hazards?

### What else was tried, and held
- Both examples without errors, mirrored on each axis and moved 4,000 km downrange, gave the same figures. Adding a limit too loose to matter to the first moved no margin by more than 0.03 kg.
- Each sensor's bias and noise from 0 to 20 times the examples', and 500 mixes that varied the sensors' ranges too. Five mixes had crashes, each with a start error of over 300 m and no altimeter until 3,000 m.
- In the second example, lowering the reserve from 25 kg to 0 never raised a last chance.
- One core and four gave the same report. Seven trials each of nine seeds, negative and extreme ones among them, all differed.
- A mission read through a link or a pipe, names with joiners and braces, 3,000 boulders, 22 one-second phases, no reserve and no floor.
- Far sites are slower than README.md's "a few times as long". With three backups 50 km to one side, the first example takes 14 s instead of 1 s, and with ten it takes 46 s.

# Notes

## Open questions
- SPEC.md doesn't say what a lander does when its site is unsafe and no diversion is affordable. Here it carries on to that site, and keeps asking once a second.
- SPEC.md doesn't say whether a soft landing that has eaten into the reserve is a success. Here it's an outcome of its own, and isn't counted as a safe landing.

## Rules that must always hold
1. Guidance knows only what the sensors have told it. It never sees the true state, or a hazard that the camera hasn't seen.
2. While the engine burns, its thrust is within the throttle range. It never burns fuel that isn't there.
3. A diversion is accepted only if its predicted fuel leaves the reserve intact.
4. Every trial gets exactly one outcome, and failures stay in the totals.
5. A trial is called a safe landing only if it was one: slow enough, on its site, clear of hazards, and with the reserve intact.
6. The same mission and seed give the same report, and a replay shows the very flight that was counted.

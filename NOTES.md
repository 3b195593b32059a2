# Notes

## Open questions
None.

## Rules that must always hold
1. Guidance knows only what the sensors have told it. It never sees the true state, or a hazard that the camera hasn't seen.
2. While the engine burns, its thrust is within the throttle range. It never burns fuel that isn't there.
3. A diversion is accepted only if its predicted fuel leaves the reserve intact.
4. Every trial gets exactly one outcome, and failures stay in the totals.
5. A trial is called a safe landing only if it was one: slow enough, upright enough, on its site, clear of hazards, and with the reserve intact.
6. The same mission and seed give the same report, and a replay shows the very flight that was counted.
7. No diversion is accepted if its own leg, or any phase after it, is predicted to leave the throttle range or that phase's tilt limit.
8. A lost trial stays in the totals, and never ranks better on fuel margin than one that landed.
9. The lander never turns faster than its limit. Once it's within a phase's tilt limit, it stays within it throughout that phase.
10. With any limit on tilt or turning, and no errors, the last diversion accepted ends in a soft, upright touchdown inside its site, with the predicted fuel.
11. Those limits cost a mission that has none of them nothing, in its reports or its speed.
12. A preference never starts a diversion. The lander leaves its target only once that has been ruled out.
13. Preferred sites cost a mission that names none nothing, in its reports or its speed.
14. If the preferred site is too costly or has no path, the lander chooses in that same second as if it had no preference.
15. An abandoned diversion's delay never binds the one that replaces it.
16. A sensor's errors change nothing in a flight before that sensor's first reading.
17. No accepted diversion is planned to pass below the floor before its final descent.

## Other rules
- The engine burns from the start until touchdown or an empty tank. It can't be switched off to coast.
- If guidance wants no push at all, the lander turns toward upright. It goes on turning once its tank is empty, and its tilt at touchdown still counts.
- Tilt is measured to a billionth of a degree, so a lander that's held at a phase's limit passes an equal limit at touchdown.
- Guidance never plans over less than 4 s. It flies the last 4 s before a gate on its latest path, and meets the gate of a shorter phase only loosely.
- A phase ends on time, whether or not its gate was reached.
- The hazard camera is read once a second, from 1 s on, so no diversion or last chance comes sooner. One hazard seen rules out its whole site for the rest of the flight, and any other site that it reaches into, even a large one whose center is clear. Sites may overlap.
- A diversion flies to the gate of this phase or the next, above the new site, and never arrives sooner than on time, or more than an hour later. From the final descent it goes back up to the last gate. Its fuel is counted in the phase whose gate it flies to.
- On time for this phase's gate is when it was due without the delay of any unfinished diversion, or now if that has passed. The next gate is on time that next phase's length later. Once a diversion has reached its gate, the later phases keep their full lengths.
- A route that fails the check on the floor or the throttle range doesn't hide another gate or site that passes. A slower leg isn't tried just to lighten the lander for a later phase, with or without limits on tilt and turning. The final descent isn't held to those checks, but to the next rule.
- A diversion is refused, as having no path, if the lander wouldn't then come down. That's when its lowest throttle exceeds its weight and slows it below 0.2 m/s in the final descent, or that descent is still unsteady after ten minutes.
- A rehearsal is held to the floor at the end of each quarter second. It runs dry, and is given up, just as a flight would.
- A rehearsal that lands well but uses the reserve is too costly, and a replay doesn't count it as failed. A replay shows only the first of a run of refusals, so it speaks only of that second's rehearsals.
- The search doesn't give up on slower legs, however many rehearsals have failed.
- For the first row of the predicted margins, at 0 s, the lander points along its first push toward the primary site, and has to turn from there.
- A mission with no limit on tilt or turning has no rehearsal. Its prediction ignores the touchdown speed. It holds the planned paths to the floor, so a lander that meets a short phase's gate only loosely can still dip below it.
- A diversion's predicted fuel needs no allowance beyond the reserve. So one that's accepted right at the reserve, with no rehearsal, can use a little of it, even with no errors.
- With no affordable diversion, the lander carries on to its site, and keeps asking once a second.
- Each time that the lander asks, it takes the preferred site if that hasn't been ruled out and a diversion there is accepted. Otherwise the site that leaves the most fuel is chosen, and the first listed wins a tie. If every site is refused, a replay names the cheapest, preferred or not.
- The first of these that applies is the outcome: never reached the ground, crashed (out of fuel, or under power), tipped over, started below the ground, on a hazard, outside the site, used the reserve, safe. A value that's exactly at its limit passes.
- A landing that uses the reserve isn't safe. It isn't lost either, even if its tank is empty.
- A trial whose start error puts it below the ground isn't flown, and its mission isn't refused. It stays in the totals as a failure, and has no touchdown.
- A flight that's lost on its way back up from the final descent has no "burned in" figure for the last phase or the final descent.
- A flight is given up two hours after its phases were due to end, or once it's 2,000 km to one side of the track.
- The worst trial is the one whose outcome comes first in that order. Then it's the fastest crash, the most tilted of those that tipped over, the widest miss of a site, or else the least fuel, and then the lowest number.
- A trial's errors depend on the seed and its number, and not on the number of trials, the hazards or the size of the other errors.
- A trial in which a site was never affordable counts as "never" among the last chances, and isn't counted under "ended by fuel".
- The filter allows for the velocimeter's bias only in the quarter seconds that end in a reading from it.
- In `budget`, the filter stays tuned for all the errors while only one is switched on.
- A run has at most 1,000,000 trials, and a phase lasts at most 7,200 s.

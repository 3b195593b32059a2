# Notes

## Rules that must always hold
1. Guidance knows only what the sensors have told it. It never sees the true state, or a hazard that the camera hasn't seen.
2. A sensor's errors change nothing in a flight before that sensor's first reading.
3. While the engine burns, its thrust is within the throttle range. It never burns fuel that isn't there.
4. The lander never turns faster than its limit. Once it's within a phase's tilt limit, it stays within it throughout that phase.
5. The lander leaves its target only once that has been ruled out, so a preference never starts a diversion.
6. Each time that the lander asks to divert, it takes the preferred site if that hasn't been ruled out and a diversion there is accepted. Otherwise it chooses in that same second as if it had no preference: the site that leaves the most fuel wins, and the first listed wins a tie.
7. A diversion is accepted only if its predicted fuel leaves the reserve intact.
8. No diversion is accepted if its own leg, or any phase between that and the final descent, is predicted to pass below the floor, or to leave the throttle range or that phase's tilt limit.
9. With any limit on tilt or turning, and no errors, the last diversion accepted ends in a soft, upright touchdown inside its site, with the predicted fuel.
10. An abandoned diversion's delay never binds the one that replaces it.
11. Every trial gets exactly one outcome, and failures stay in the totals. A lost trial never ranks better on fuel margin than one that landed.
12. A trial is called a safe landing only if it was one: slow enough, upright enough, on its site, clear of hazards, and with the reserve intact.
13. The same mission and seed give the same report, and a replay shows the very flight that was counted.

## Other rules
### Flying
- The engine burns from the start until touchdown or an empty tank. It can't be switched off to coast.
- If guidance wants no push at all, the lander turns toward upright. It goes on turning once its tank is empty, and its tilt at touchdown still counts.
- Tilt is measured to a billionth of a degree, so a lander that's held at a phase's limit passes an equal limit at touchdown.
- A phase lasts at most 7,200 s. It ends on time, whether or not its gate was reached.
- Guidance never plans over less than 4 s. It flies the last 4 s before a gate on its latest path, and meets the gate of a shorter phase only loosely.
- The filter allows for the velocimeter's bias only in the quarter seconds that end in a reading from it.
- A flight is given up two hours after its phases were due to end, or once it's 2,000 km to one side of the track.

### Diverting
- The hazard camera is read once a second, from 1 s on, so no diversion or last chance comes sooner. One hazard seen rules out its whole site for the rest of the flight, and any other site that it reaches into, even a large one whose center is clear. Sites may overlap.
- A diversion never reaches its gate sooner than on time, or more than an hour later. On time for this phase's gate is when it was due without the delay of any unfinished diversion, or now if that has passed. The next gate is on time that next phase's length later. Once a diversion has reached its gate, the later phases keep their full lengths.
- A route that fails the check on the floor or the throttle range doesn't hide another gate or site that passes, and the search doesn't give up on slower legs, however many rehearsals have failed. But a slower leg is never tried just to lighten the lander for a later phase.
- A diversion has no path if its final descent is still unsteady after ten minutes, or if the lander's lowest throttle exceeds its weight and slows it below 0.2 m/s there.
- A rehearsal is held to the floor at the end of each quarter second. It runs dry, and is given up, just as a flight would. One that lands well but uses the reserve is too costly, and a replay doesn't count it as failed.
- A diversion that isn't rehearsed is held to the floor and the reserve only as it's planned, with no allowance. So even with no errors, it can dip below the floor at a short phase's gate, or use a little of the reserve.
- With no affordable diversion, the lander carries on to its site, and keeps asking once a second.
- A replay shows only the first of a run of refusals, so it speaks only of that second's rehearsals. It names the cheapest site, preferred or not.

### Reporting
- A run has at most 1,000,000 trials. A trial's errors depend on the seed and its number, and not on the number of trials, the hazards or the size of the other errors.
- The first of these that applies is the outcome: never reached the ground, crashed (out of fuel, or under power), tipped over, started below the ground, on a hazard, outside the site, used the reserve, safe. A value that's exactly at its limit passes.
- The worst trial is the one whose outcome comes first in that order. Then it's the fastest crash, the most tilted of those that tipped over, the widest miss of a site, or else the least fuel, and then the lowest number.
- A soft landing isn't lost for having an empty tank.
- A trial whose start error puts it below the ground isn't flown and has no touchdown, and its mission isn't refused.
- A diversion's fuel is counted in the phase whose gate it flies to. A flight that's lost on its way back up from the final descent has no "burned in" figure for the last phase or the final descent.
- A trial in which a site was never affordable counts as "never" among the last chances, and isn't counted under "ended by fuel".
- For the first row of the predicted margins, at 0 s, the lander points along its first push toward the primary site, and has to turn from there.
- In `budget`, the filter stays tuned for all the errors while only one is switched on.

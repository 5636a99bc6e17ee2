# Notes

## Open questions about the spec
- Should the plate say to move the empty stud clear of two gears? Such a row fits only once that's done, and the stud may be in the way where the last setup left it. The ticket gives the plate's exact words, and asks for this only in README.md, so that's where it is. Rule 12 takes it that the operator knows.

## Rules that must always hold
1. No setup uses more copies of a gear than I own.
2. A thread is labeled exact only when the ratios are equal as fractions.
3. I'm never offered gears that collide or can't mesh, however accurate they are.
4. The error on the chart is the error over my whole workpiece, and is within my tolerance.
5. A thread is called missing only if my gears can't cut it, and otherwise gets their most accurate setup.
6. If I buy the one recommended gear, I can cut every thread that it promises. Of the gears that may be recommended, none would give me more threads.
7. I'm never told to buy a new size of gear whose roots are no wider than my shafts.
8. If I set up the machine as a row says, I never cut a thread of the other hand than the row shows, even under the recommendation or on the plate.
9. Every thread that my own gears can cut has a row on the plate, with the same gears as on the chart.
10. The plate shows no setup that the chart's first table doesn't.
11. I'm never offered gears that lack the clearance from any of my three shafts, including the stud when only two gears are used.
12. If each `max` is a distance that my shafts really reach, and I set the machine as the plate says, the gears fit.
13. The plate's error is the true error of that row's gears over 100 mm.

Each of these holds for two, three and four gears.

## Other rules
- Two gears mesh directly. On a machine whose drive shaft and lead screw can't move, few pairs do. An idler goes between them only if the job says `"idler": true`.
- Two gears turn the screw the other way from three or four. A machine with no `direction` is taken to have a reverser, and the chart shows no hands and reminds the operator to set it.
- With `direction` and a reverser, hand doesn't affect the choice of gears, and each row says how to set the reverser. With no reverser, only the setups that cut a thread's hand count, for the extra gear too.
- A thread that gives `hand`, even `right`, is refused unless the machine has a `direction`.
- A field that's `null` is refused, and isn't taken as left out.
- Each thread has its own tolerance, and a thread without one has to be exact.
- All three shafts pass through both planes of gears, and each gear has to clear the two shafts that it isn't on. With four gears, A and D are in different planes, so they may overlap. With three they're in one, so their tips have to be the clearance apart. Guards and covers aren't modeled.
- A mesh has no play of its own. Each `max` is taken to be a distance that the shafts really reach, so any play is included in `min`.
- Of two setups that are as accurate, the one with fewer gears wins, then the one with fewer teeth in all, and then the one with the smaller A, B or C. An idler counts as a gear, and as B.
- Of two extra gears that give as many threads, the one that cuts more of them exactly wins, and then the smaller.
- A gear may be recommended if it's in the range, which is 18 to 200 teeth unless the job gives one, and is either another copy of one that's owned or wider across its roots than the shafts. It may serve in any place, including the idler's.
- A gear that would only improve a thread that's already possible isn't recommended.
- If no such gear helps, the chart names the whole range, as the job gave it or by default, even where some of its sizes can't be mounted.
- With three or four gears, the drive shaft and the lead screw are set as far apart as their limits and the gears allow.
- A value that's exactly at a spacing limit, the clearance or the tolerance is accepted.
- An error is printed to six places and rounded away from zero, so only an exact thread shows 0.
- A gear has 1 to 65,535 teeth, and a pitch about 18 digits at most. Longer numbers, and fields that aren't known, are refused and never rounded or skipped. So it's the engineer who rounds a module down to six places.
- Threads are listed in the job's order, and two may have the same name.
- The plate leaves out a row only if its thread is missing, or it would repeat an earlier row word for word. So a pitch that's missing for one thread still has a row if another thread's tolerance allows it.
- With `direction` and a reverser, the plate's rows end with how to set it. A plate with no rows has no `Reverser` title, since there's nothing to set.

# Notes

## Open questions about the spec
None.

## Rules that must always hold
1. No setup uses more copies of a gear than I own.
2. A thread is labeled exact only when the ratios are equal as fractions.
3. I'm never offered gears that collide or can't mesh, however accurate they are.
4. The error on the chart is the error over my whole workpiece, and is within my tolerance.
5. A thread is called missing only if my gears can't cut it, and otherwise gets their most accurate setup.
6. If I buy the one recommended gear, I can cut every thread that it promises. Of the gears that may be recommended, none would give me more threads.
7. I'm never told to buy a new size of gear whose roots are no wider than my shafts.

## Other rules
- Two gears mesh directly, with no idler. On a machine whose drive shaft and lead screw can't move, few pairs do.
- The machine has a reverser. Two gears turn the screw the other way from four, and the chart reminds the operator to set it.
- Each thread has its own tolerance, and a thread without one has to be exact.
- All three shafts pass through both planes of gears, and each gear has to clear the two shafts that it isn't on. With four gears, A and D are in different planes, so they may overlap. Guards and covers aren't modeled.
- A mesh has no play of its own, so any play is included in the spacing limits.
- Of two setups that are as accurate, the one with fewer gears wins, then the one with fewer teeth in all, and then the one with the smaller A, B or C.
- Of two extra gears that give as many threads, the one that cuts more of them exactly wins, and then the smaller.
- A gear may be recommended if it's in the range, which is 18 to 200 teeth unless the job gives one, and is either another copy of one that's owned or wider across its roots than the shafts.
- A gear that would only improve a thread that's already possible isn't recommended.
- If no such gear helps, the chart names the whole range, as the job gave it or by default, even where some of its sizes can't be mounted.
- With four gears, the drive shaft and the lead screw are set as far apart as their limits and the gears allow.
- A value that's exactly at a spacing limit, the clearance or the tolerance is accepted.
- An error is printed to six places and rounded away from zero, so only an exact thread shows 0.
- A gear has 1 to 65,535 teeth, and a pitch about 18 digits at most. Longer numbers, and fields that aren't known, are refused and never rounded or skipped.
- Threads are listed in the job's order, and two may have the same name.

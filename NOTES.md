# Notes

## Open questions about the spec
- **Is there an idler?** The spec names only two-gear and four-gear arrangements, so there's none: two gears mesh directly. On a machine whose drive shaft and lead screw can't move, few pairs do.
- **Which hand is the thread?** Two gears turn the screw the other way from four. The machine is taken to have a reverser, and the chart reminds the operator to set it.
- **How close is close enough?** The spec gives no tolerance, so each thread has its own. A thread without one has to be exact.
- **What collides?** The spec gives no geometry. All three shafts are taken to pass through both planes of gears, and each gear has to clear the two shafts that it isn't on. With four gears, A and D are in different planes, so they may overlap. Guards and covers aren't modeled.
- **How small or large a gear can be made?** The spec doesn't say, so by default any size that fits may be recommended, and a tie goes to the smaller. Undercut teeth and a gear's own bore aren't checked: at module 3, with 14 mm shafts and 0.5 mm of clearance, it can be a 7-tooth gear that's 13.5 mm across the roots. The alternative is to require `extra_gear`, or to give it a default such as 18 to 200.
- **How much play may a mesh have?** None is assumed, so the spacing limits have to include it. The alternative is a field for the play, or one for the diametral pitch, which the module can only round.

## Rules that must always hold
1. No setup uses more copies of a gear than I own.
2. A thread is labeled exact only when the ratios are equal as fractions.
3. I'm never offered gears that collide or can't mesh, however accurate they are.
4. The error on the chart is the error over my whole workpiece, and is within my tolerance.
5. A thread is called missing only if my gears can't cut it, and otherwise gets their most accurate setup.
6. If I buy the one recommended gear, I can cut every thread that it promises, and no other gear of a size that I allow would give me more.

## Other rules
- Of two setups that are as accurate, the one with fewer gears wins, then the one with fewer teeth in all, and then the one with the smaller A, B or C.
- Of two extra gears that give as many threads, the one that cuts more of them exactly wins, and then the smaller.
- The extra gear may be another copy of one that's owned. A gear that would only improve a thread that's already possible isn't recommended.
- If the job limits the extra gear's size, only those sizes are tried. If none helps, the chart names the range.
- With four gears, the drive shaft and the lead screw are set as far apart as their limits and the gears allow.
- A value that's exactly at a spacing limit, the clearance or the tolerance is accepted.
- An error is printed to six places and rounded away from zero, so only an exact thread shows 0.
- A gear has 1 to 65,535 teeth, and a pitch about 18 digits at most. Longer numbers, and fields that aren't known, are refused and never rounded or skipped.
- Threads are listed in the job's order, and two may have the same name.

# Notes

## Rules that must always hold
1. No setup uses more copies of a gear than I own.
2. A thread is labeled exact only when the ratios are equal as fractions.
3. I'm never offered gears that collide, can't mesh or lack the clearance from any of my three shafts, including the empty stud, however accurate they are. If each `max` is a distance that my shafts really reach, the gears fit when I set the machine as the chart or the plate says, and move an empty stud clear.
4. The error on the chart is the error over my whole workpiece, and is within my tolerance. The error on the plate is the true error of that row's gears over 100 mm.
5. A thread is called missing only if my gears can't cut it, and otherwise gets their most accurate setup.
6. If I buy the one recommended gear, I can cut every thread that it promises. Of the gears that may be recommended, none would give me more threads.
7. I'm never told to buy a new size of gear whose roots are no wider than my shafts.
8. If I set up the machine as a row says, I never cut a thread of the other hand than the row shows, even under the recommendation or on the plate.
9. Every thread that my own gears can cut has a row on the plate, with the same gears as in the chart's first table, and the plate shows no other setup.

Each of these holds for two, three and four gears.

## Other rules
- Gears mesh at exactly the module times half their teeth in all, with no play of their own. On fixed shafts, a row that shows less than `max` runs loose by the difference.
- All three shafts pass through both planes of gears, and their centers form a triangle, which may be flat. With four gears, A and D are in different planes, so they may overlap.
- A value that's exactly at a spacing limit, the clearance or the tolerance is accepted.
- With three or four gears, the chart sets the drive shaft and the lead screw as far apart as their limits and the gears allow.
- Of two setups that are as accurate, the one with fewer gears wins, then the one with fewer teeth in all, and then the one with the smaller A, B or C. An idler counts as a gear, and as B.
- A machine with no `direction` is taken to have a reverser, so the chart and the plate remind the operator to set it. With a reverser, hand doesn't affect the choice of gears. With none, it limits the extra gear's setups too.
- A gear is module × (teeth − 2.5) across its roots. One that's owned is used whatever its roots, and another copy of it may be recommended if it's in the range.
- The extra gear may serve in any place, including the idler's. One that would only improve a thread that's already possible isn't recommended.
- Of two extra gears that give as many threads, the one that cuts more of them exactly wins, and then the smaller.
- If no extra gear helps, the chart names the whole range, even where some of its sizes can't be mounted.
- Threads are listed in the job's order, and two may have the same name. The pitch that's cut is rounded to the nearest millionth, and an error has six places.
- The plate drops a row as a repeat only if it's the same word for word, so `10 tpi` and `0.1 in` both stay. A pitch that's missing for one thread still has a row if another thread's tolerance allows it.
- The plate has `Hand` after `Pitch` if the machine has a `direction`, `Error` after `D` if any row is approximate, and `Reverser` last if there's one to set. With no rows, its titles stand alone, without `Reverser`.
- The plate says to set A and D as far apart as they'll go, unless the two limits of `drive_to_screw` are equal.
- A gear has 1 to 65,535 teeth, and a pitch about 18 digits at most. A longer number, a field that isn't known and a field that's `null` are refused, and never rounded or skipped. So is a thread that gives `hand`, even `right`, on a machine with no `direction`.
- Besides the exit codes in README.md, a missing `main.foreign` gives 2, a page that can't be written 3, and a crash in Python 101. A closed pipe ends the program quietly with 141.

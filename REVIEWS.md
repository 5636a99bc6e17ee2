# Reviews

## 2027-01-08, at 067e26c
One bug was found.

### Bug: two gears are offered though one of them hits the stud
- **Input:** examples/lathe.json, with the `max` of `stud_to_screw` changed from 135 to 60.
- **Right answer:** M10 gets 25 50 40 40, which is exact and fits. It mustn't get 40 and 80. The 80's tips are 61.5 mm from the lead screw's center, and the stud's center is at most 60 mm from it, so the gear covers the stud wherever that's set. NOTES.md says that all three shafts pass through both planes, that each gear has to clear the two that it isn't on, and that rule 3 holds for two gears too.
- **What it did:** it exits with 0, and both the chart and the plate give `exact  40  -  -  80`. With `"gears": [40]` and just that thread, it says to buy the 80.
- It does no harm on a machine whose stud comes off, but nothing in the job, the notes, the chart or the plate says that it must. If that's what the owner means, those words are what's wrong.

### Known gaps that could hurt, for the owner to decide
1. **The plate doesn't say how far apart to set the drive shaft and the lead screw.** Add a 127 to examples/lathe.json, and the plate has `8 tpi  exact  127  40  20  60`. Those mesh anywhere in the machine's 85 to 110 mm, but below 104.75 mm the 127 hits the lead screw. Only the chart says 110.
2. **An approximate row on the plate has no length.** Give that lathe 13 tpi twice, within 0.05 mm over 25 mm and over 300 mm. The long one is missing, but the plate has a row for 13 tpi, which is 0.59 mm short over 300 mm.
3. **The plate has a `Reverser` column that its ticket doesn't list** (the open question in NOTES.md). Without it, the two 1 mm rows for examples/idler_and_hands.json would give the same instructions for opposite hands, so I'd keep it.
4. **A mistyped limit can look like a hang.** With gears of 20 to 120, `drive_to_screw` of 850 to 1100 and the stud's limits at 45 to 200, ten threads at 2.5 mm in 25 took 43 s. Five at an unlikely 25 mm in 25 were stopped after 200 s. Three jobs were running at once.

### What was tried, with no other fault
- 3,000 seeded jobs of up to six gears, against a new search of every arrangement, with many ties, repeated gears, values right at the limits, idlers, hands and tolerances from none to three times the length. The setups, the extra gear and the plate's rows all agreed. Like the program, that search left the stud out for two gears.
- About 70 odd jobs: empty lists, odd pitches, the largest and smallest numbers, control characters in names, repeated, null and unknown fields, other encodings, and a job cut short or given twice.
- Links, pipes, closed streams, the chart piped back in, a missing `main.foreign`, and a stray `fractions.py` on Python's path.
- Large jobs: 100 threads took 4 to 12 s with 101 gears, 21 s with 181, and 35 s with 101 on a cramped machine. 5,000 threads with 12 gears took 7 s.

# Reviews

## 2027-01-08, at 067e26c
One bug was found.

### Bug: two gears are offered though one of them hits the stud
- **Input:** examples/lathe.json, with the `max` of `stud_to_screw` changed from 135 to 60.
- **Right answer:** M10 gets 25 50 40 40, which is exact and fits. It mustn't get 40 and 80. The 80's tips are 61.5 mm from the lead screw's center, and the stud's center is at most 60 mm from it, so the gear covers the stud wherever that's set. NOTES.md says that all three shafts pass through both planes, that each gear has to clear the two that it isn't on, and that rule 3 holds for two gears too.
- **What it did:** it exits with 0, and both the chart and the plate give `exact  40  -  -  80`. With `"gears": [40]` and just that thread, it says to buy the 80.
- It does no harm on a machine whose stud comes off, but nothing in the job, the notes, the chart or the plate says that it must. If that's what the owner means, those words are what's wrong.

### Known gaps that could hurt, for the owner to decide
1. **The plate doesn't say how far apart to set the drive shaft and the lead screw.** Add a 127 to examples/lathe.json, and the plate has `8 tpi  exact  127  40  20  60`. Those mesh anywhere in the machine's 85 to 110 mm, but below 104.75 mm the 127 hits the lead screw. Only the chart says 110.
2. **An approximate row on the plate has no length.** Give that lathe 13 tpi twice, within 0.05 mm over 25 mm and over 300 mm. The long one is missing, but the plate has a row for 13 tpi, which is 0.59 mm short over 300 mm.
3. **The plate has a `Reverser` column that its ticket doesn't list** (the open question in NOTES.md). Without it, the two 1 mm rows for examples/idler_and_hands.json would give the same instructions for opposite hands, so I'd keep it.
4. **A mistyped limit can look like a hang.** With gears of 20 to 120, `drive_to_screw` of 850 to 1100 and the stud's limits at 45 to 200, ten threads at 2.5 mm in 25 took 43 s. Five at an unlikely 25 mm in 25 were stopped after 200 s. Three jobs were running at once.

### What was tried, with no other fault
- 3,000 seeded jobs of up to six gears, against a new search of every arrangement, with many ties, repeated gears, values right at the limits, idlers, hands and tolerances from none to three times the length. The setups, the extra gear and the plate's rows all agreed. Like the program, that search left the stud out for two gears.
- About 70 odd jobs: empty lists, odd pitches, the largest and smallest numbers, control characters in names, repeated, null and unknown fields, other encodings, and a job cut short or given twice.
- Links, pipes, closed streams, the chart piped back in, a missing `main.foreign`, and a stray `fractions.py` on Python's path.
- Large jobs: 100 threads took 4 to 12 s with 101 gears, 21 s with 181, and 35 s with 101 on a cramped machine. 5,000 threads with 12 gears took 7 s.

## 2027-01-08, at fbfb778
One new bug was found. The code hasn't changed since the review above, so its bug is still there.

### Bug: on shafts that can't move, gears are offered that fail the clearance, or jam
README.md says "for shafts that can't move, give the distance less and plus the play that you allow". Each input here does that. The spec says that an arrangement that fails a clearance check is never offered, and so does rule 3.

- **Input:** examples/lathe.json with `"idler": true` and a clearance of 0.25, for shafts fixed 74 mm apart with 0.5 of play. So `drive_to_screw` is 73.5 to 74.5.
- **Right answer:** M12 gets 20 40 35 30, as it does with limits of 74 to 74. It mustn't get 35 and 60 with an idler. Those two are in one plane, and their tips reach 27.75 and 46.5 mm, so they overlap by 0.25 mm.
- **What it did:** it exits with 0, and both the chart and the plate give `exact  35  25  -  60`. The chart says to set Drive-screw to 74.5, which that machine can't do. With `"gears": [35, 25]` and just that thread, it says to buy the 60.

They overlap only if the play is more than the clearance. With less play, the gap is still too small. Both of these have the example's clearance of 2, and 0.25 of play:
- With an idler and shafts at 76 (75.75 to 76.25), M12 gets the same three gears, whose ends are 1.75 mm apart. It should again get 20 40 35 30.
- With no idler and shafts at 106.5 (106.25 to 106.75), it says to buy a 127, which is 1.75 mm from the lead screw in both of the setups that it promises. It should recommend the 67, as it does with limits of 106.5 to 106.5.

Equal limits aren't a way round it, since they allow two gears no play. The answers are right for shafts that really do move between those limits.

### Known gap that could hurt, for the owner to decide
**A recommended gear may have almost no rim.** Give examples/lathe.json shafts of 22 mm, a clearance of 1 and one thread of 0.3 mm. It says to buy an 18, which has 0.625 mm of metal between its bore and its roots, so a keyway would cut through it. README.md says that the rim and the keyway aren't checked, but the chart doesn't.

### What was tried, with no other fault
- 600 seeded jobs of 7 to 24 gears, with idlers, hands and eight modules. Shuffling the gears and threads changed no answer. Swapping the machine's two ends and inverting the exact ratios left the same threads missing. In the 526 with a recommendation, adding that gear gave just the promised setups. In 24, adding each allowed size in turn found no better gear.
- The 22 cases in examples.jsonl and ticket.jsonl.
- About 80 ways to write a tolerance, a gear, a pitch, a name or the command line, including exponents, quoted numbers, numbers that would wrap at 32 or 64 bits, mixed fractions, and Chinese and Hebrew names. Each was read rightly or refused.
- Interrupting or killing it during a search, killing its Python, 32 runs at once, running it from an oddly named folder or by the PATH, and odd locale and Python settings. No stopped run printed part of a chart, or left Python running.
- Twelve large jobs, including 24,000 gears, a fixed stud, very fine and very coarse pitches, and a lead or limits in the wrong unit. Eleven took under 5 s. 1,000 missing threads with a range of 1 to 65535 and limits of 1 m took 46 s.

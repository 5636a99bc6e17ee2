# Change Gear Selector
Picks gears from a machine's own set to cut each required thread. It checks that they physically fit, shows the error over the whole workpiece, and recommends the one extra gear that would make the most missing threads possible. Python's `fractions` module matches the ratios, in a sandbox, and Stet checks its answers.

## Running it
Building needs Python 3.11 or later and a C compiler. The program needs the folder `main.foreign` that's built beside it.

    stet build
    tmp/main examples/lathe.json

```
Setup chart for a lead of 3 mm

Thread      Pitch    Length  Match         A   B   C   D      Cuts      Error  Drive-stud  Stud-screw  Drive-screw
M6          1 mm         30  exact        20  40  30  45  1.000000          0          45       56.25       101.25
M10         1.5 mm       60  exact        40   -   -  80  1.500000          0           -           -           90
M12         1.75 mm      80  exact        20  40  35  30  1.750000          0          45       48.75        93.75
1/2 UNC     13 tpi       25  approximate  65  40  20  50  1.950000  -0.049213       78.75        52.5          110
Vise screw  8 tpi       300  missing
Feed screw  0.1 in      400  missing
Micrometer  40 tpi       25  missing

3 threads are missing. Add one new 127-tooth gear to make 2 possible:

Thread      Pitch   Length  Match    A   B   C   D      Cuts  Error  Drive-stud  Stud-screw  Drive-screw
Vise screw  8 tpi      300  exact  127  40  20  60  3.175000      0      125.25          60          110
Feed screw  0.1 in     400  exact  127  50  20  60  2.540000      0      132.75          60          110

A is on the drive shaft, B and C are on the stud, and D is on the lead screw.
Two gears turn the screw the other way from four, so set the reverser to suit.
Lengths are in mm. Error is over the whole length, and + means too long.
```

The last three columns are the distances to set between the shafts' centers. With no file, the job is read from standard input. The exit code is 0 if the chart was printed, even with missing threads, 2 for a bad job or command line or a missing `main.foreign`, 3 if the chart couldn't be written, 1 if Python's answer failed its check, and 101 if Python crashed. A closed pipe, as with `| head`, ends it quietly with 141.

A set of 101 gears with 100 threads usually takes 2 to 10 seconds, with or without idlers and hands. With the default range for the extra gear, a mistyped limit that lets nothing fit is answered in about a second, however loose the tolerances. Every size in the extra gear's range is tried, so a very wide range is slow if the spacing limits are very wide too. With 1 to 65535 and the example's threads, that set takes over 10 seconds at limits of 10 m, and over a minute and about 2 GB at 100 m. Idlers nearly double that. With the default range, each takes about a second. A very wide range can also take minutes with limits of 2 m, if missing threads have tolerances as long as themselves.

## The job
A job is a JSON file like [examples/lathe.json](examples/lathe.json). Lengths are in millimeters, with up to six places. A pitch is a decimal or a fraction with a unit, such as `"1.25 mm"`, `"1/3 mm"`, `"3/16 in"` or `"11.5 tpi"`.

| Field | Meaning |
|-|-|
| `machine.lead` | How far the cutter advances in one turn of the work with gears of 1 to 1, as a pitch. That's usually the lead screw's. |
| `machine.module_mm` | The size of the gears' teeth. For a diametral pitch P, it's 25.4 / P. |
| `machine.shaft_diameter_mm` | The diameter of the shafts, with any bushes or nuts that a gear could hit. |
| `machine.clearance_mm` | The least gap between a gear's teeth and a shaft that it isn't on. With an idler, it's also the least between A's teeth and D's. |
| `machine.spacing_mm` | The `min` and `max` distance between centers, for `drive_to_screw`, `drive_to_stud` and `stud_to_screw`. For shafts that can't move, see below. |
| `machine.idler` | Optional. If it's `true`, a setup may have three gears. By default it's `false`. |
| `machine.direction` | Optional, and needs both of its fields. `stud_cuts` is `right` or `left`: the hand that three or four gears cut with the reverser forward, or with no reverser. `reverser` is `true` if the machine has one, and otherwise `false`. |
| `gears` | Each gear's number of teeth, listed once for each copy. |
| `threads` | Each has a `name`, a `pitch`, the workpiece's `length_mm`, and optionally `tolerance_mm`, the most error over that length. Without one, it has to be exact. It may also give `hand`, `right` or `left`, and is right by default. Giving `hand` on a machine with no `direction` makes a bad job. |
| `extra_gear` | Optional. The `min` and `max` teeth of a gear that may be recommended, from 1 to 65535. By default it's 18 to 200, since smaller gears have undercut teeth. |

Whatever the range, a new size is recommended only if it's wider across the roots of its teeth than `shaft_diameter_mm`. That width is the module × (teeth − 2.5), and equal isn't enough. The strength of the rim and room for a keyway aren't checked. Gears that you own are taken as they are, so they're used whatever their roots, and another copy of one may be recommended if it's in the range.

Gears mesh at exactly the module times half their teeth, with no allowance for play. **Each `max` has to be a distance that the shafts really reach.** For shafts that can't move, give the true distance as `max`, and that less the play that you allow as `min`, since teeth can run loose but never tight. So shafts fixed 74 mm apart, with 0.5 of play, have limits of 73.5 and 74. A row that shows less than 74 then runs loose by the difference.

If `max` is overstated, gears are checked at a distance that your machine can't reach. You may then be offered gears that mesh too tightly, lack their clearance or jam, and the program can't tell. With 74.5 given for those shafts and a clearance of 0.25, it would offer a 35 and a 60 with an idler, whose teeth overlap at 74.

If your module isn't exact in six places, round it down, and allow a little play. A diametral pitch of 18 is a module of 1.411111, at which 48 and 96 teeth mesh at 101.599992 mm, so shafts fixed 4 inches apart need limits such as 101.599 and 101.6.

Two gears, A and D, mesh directly and cut lead × A/D. With four, A drives B and C drives D, B and C turn together on a stud, and they cut lead × A/B × C/D.

The stud stays on the machine, so **with two gears, move the empty stud clear of them.** They're offered only if it has a place, within both of its limits, where it keeps the clearance from both. The three centers have to form a triangle, which may be flat. The row doesn't give that place, and shows `-` for the stud's distances.

## Idlers and hands
With `idler`, A may drive an idler on the stud, which drives D. They cut lead × A/D, and the idler comes from the inventory like any other gear. It's shown under B, with `-` under C. The most accurate setup still wins, and then the one with fewer gears.

With `direction`, each row shows its thread's hand. Two gears cut the other hand from three or four, and reversing swaps the two. If there's a reverser, hand doesn't affect the choice of gears, and the last column says how to set it. If there's none, a thread gets the best setup that cuts its hand, or is missing. The extra gear is chosen from the same setups, and may be the idler.

[examples/idler_and_hands.json](examples/idler_and_hands.json) adds these to the first example's machine:

    "idler": true,
    "direction": { "stud_cuts": "right", "reverser": true }

One of its threads is left-hand:

    { "name": "M6 LH", "pitch": "1 mm", "length_mm": 30, "hand": "left" }

```
Setup chart for a lead of 3 mm

Thread  Pitch   Hand   Length  Match   A   B  C   D      Cuts  Error  Drive-stud  Stud-screw  Drive-screw  Reverser
M6      1 mm    right      30  exact  20  40  -  60  1.000000      0          45          75          110  forward
M6 LH   1 mm    left       30  exact  20  40  -  60  1.000000      0          45          75          110  reverse
M10     1.5 mm  right      60  exact  40   -  -  80  1.500000      0           -           -           90  reverse

No thread is missing, so no extra gear is needed.

A is on the drive shaft, B and C are on the stud, and D is on the lead screw.
B without C is an idler, which meshes with both A and D.
Lengths are in mm. Error is over the whole length, and + means too long.
```

## The plate
`--plate` reads the same job, and prints a short plate for the gear cover in place of the chart:

    tmp/main --plate examples/lathe.json

```
Change gears for a lead of 3 mm

Pitch    Match         A   B   C   D      Error
1 mm     exact        20  40  30  45          0
1.5 mm   exact        40   -   -  80          0
1.75 mm  exact        20  40  35  30          0
13 tpi   approximate  65  40  20  50  -0.196851

A is on the drive shaft, B and C are on the stud, and D is on the lead screw.
Two gears turn the screw the other way from four, so set the reverser to suit.
With gears on the stud, set A and D as far apart as the machine and the gears allow.
Error is in mm for each 100 mm of thread, and + means too long.
```

It has the setups of the chart's first table, in the job's order, with no names, lengths or distances. A row that would repeat an earlier one word for word is left out, so `10 tpi` and `0.1 in` both stay. Missing threads are left off without a word, and no extra gear is looked for. If no row is left, the titles stand alone. The exit codes are the chart's.

With `direction`, `Hand` follows `Pitch`. If the machine has a reverser too, each row ends with how to set it, since the same gears then cut either hand. These are the rows for [examples/idler_and_hands.json](examples/idler_and_hands.json):

```
Pitch   Hand   Match   A   B  C   D  Reverser
1 mm    right  exact  20  40  -  60  forward
1 mm    left   exact  20  40  -  60  reverse
1.5 mm  right  exact  40   -  -  80  reverse
```

If any row is approximate, `Error` follows `D`, and the plate's last line explains it. It's the error over 100 mm, whatever the thread's length, signed and rounded as on the chart. An approximate row was within the tolerance of a thread in the job, and may not be for a longer workpiece: the 13 tpi row above cuts a 300 mm screw 0.59 mm short.

Three or four gears may collide if the drive shaft and the lead screw are set too close, even where they still mesh. So whenever the `min` of `drive_to_screw` is below its `max`, the plate says to set them as far apart as they'll go. It doesn't say to move the empty stud clear of two gears, so tell your operators.

## What's proved
**Pitches.** A pitch in mm, inches or tpi is read as exactly the fraction that was written, with 25.4 mm to the inch. Every pitch above 0 that's written as above is accepted, unless it has too many digits.

**Setups.** Nothing is proved about the Python. Each setup that it proposes is checked on every run, and if one fails there's no chart. No setup can skip the check, and one is refused only if it isn't in stock, doesn't fit, is out of tolerance or can't cut the thread's hand. These are proved of each setup that passes:

- It uses no more copies of a gear than the inventory holds. Under the recommendation, that's the inventory and the one extra gear.
- It's marked exact if, and only if, the ratios are equal as fractions.
- At the distances on the chart, its gears mesh within the spacing limits and clear the shafts that they aren't on. With two gears, the empty stud has a place within its limits where it clears both.
- It has an idler only if the machine takes one, and then A and D clear each other.
- It keeps those clearances if the drive shaft and the lead screw stay at their `max`, as they do if they can't move. For the empty stud, that's so long as its limits reach both shafts there.
- If the machine has a `direction`, it cuts the thread's hand, with any reverser set as it says.
- The pitch that it cuts is the lead times the gears' ratio.
- Its error is the error over the whole workpiece, and is within the thread's tolerance. Its error for the plate is the error over 100 mm.

**Missing threads.** A thread is missing just when Python proposes no setup for it. What Python is told about your gears, the machine and the thread's hand rules out no setup that would work. That it finds a setup if there is one, and picks the most accurate, is only tested.

**The recommendation.** It's worked out for just the threads that have no setup. The gear is in the allowed range, and if it's a new size, it's wider across its roots than the shafts. It gives at least one of those threads a setup, and no other gear that Python proposed gives more. There's none only if no proposed gear gives any. Python's proposals are checked on every run, and are refused only if a gear is outside the range, is a new size that's too small for the shafts, or has a setup that fails the check. That Python proposes every useful gear that may be recommended, and none that may not, is only tested.

**The chart's rows.** Each row shows its own thread and that thread's setup, with each value in its column. Lengths and distances are shown exactly, the pitch that's cut is rounded to the nearest millionth, and the error has its sign and is rounded away from zero. If the machine has a `direction`, the gears and the reverser's setting in a row cut the hand that's in that row, in both tables.

**The plate's rows.** Every thread that has a setup in the chart's first table has a row on the plate, with the same pitch, match and gears. Every row on the plate is a copy of one of those, and no two are the same. The plate has an error column just if one of those setups is approximate, and it holds the error of that row's gears over 100 mm, with its sign and rounded away from zero. If the machine has a `direction`, the gears and the reverser's setting in a row cut the hand that's in that row. Three or four gears fit with A and D as far apart as the limits and the gears allow. That the plate says to set them so is only tested. A row is proved to be within tolerance only over its thread's length, which the plate doesn't show.

For both the chart and the plate, the proofs cover what's in each row. Printing the rows under the right titles is only tested.

The proofs use the geometry in [NOTES.md](NOTES.md). They take that and the job's module, limits and `stud_cuts` as given, and can't show that they're your machine's. Guards and covers aren't modeled.

## What's only tested
- That a thread gets its most accurate setup, that a missing thread has none, and that no other gear that may be recommended would give more. These are compared in two ways, both with metric and inch leads, pitches in all three units, with and without idlers and hands, and the extra gear's range both given and left out:
  - With trying every arrangement, on generated jobs. Those have up to nine gears for the setups, and up to six for the extra gear. In some, the shafts are about as wide as a useful gear's roots.
  - With a second implementation, [test/reference.py](test/reference.py), which works out the whole chart. That's on 60 seeded jobs of up to 30 gears, each with a range and without, 60 of up to 10 with loose tolerances, 100 of up to 14 that mix idlers and hands, and five jobs of 101.
- That the search ends in good time with 101 gears on a cramped machine, with a mistyped limit and loose tolerances, with idlers and hands on fixed shafts, and with the default range at limits of 10 m and 100 m.
- Reading the rest of the job from JSON: its gears, lengths, limits and tolerances, `idler`, `direction` and `hand`, the default range, and which pitch goes where.
- Turning the rows into the printed page: the table's titles and layout, and the sentences around it, including the one that names the extra gear.
- The order of the plate's rows and columns, its layout and its legend. Whole plates are compared with the second implementation's, on 40 seeded jobs that mix idlers, hands and repeated threads, and on one of 101 gears. On generated jobs, three or four gears are tried at each distance that the plate's words allow.
- The exit codes.

# Change Gear Selector
A lathe cuts a thread of the right pitch only if it has the right gears between its drive shaft and its lead screw. This command picks those gears from the set that you own, and checks that they physically fit. It prints a setup chart that shows the error over each whole workpiece, and recommends the one extra gear that would make the most missing threads possible.

## Making a chart
You describe the machine, its gears and the threads that you want in a JSON file, which is called a job. This one is [examples/lathe.json](examples/lathe.json):

```json
{
  "machine": {
    "lead": "3 mm",
    "module_mm": 1.5,
    "shaft_diameter_mm": 16,
    "clearance_mm": 2,
    "spacing_mm": {
      "drive_to_screw": { "min": 85, "max": 110 },
      "drive_to_stud": { "min": 45, "max": 135 },
      "stud_to_screw": { "min": 45, "max": 135 }
    }
  },
  "gears": [20, 25, 30, 35, 40, 40, 45, 50, 55, 60, 65, 80],
  "threads": [
    { "name": "M6", "pitch": "1 mm", "length_mm": 30 },
    { "name": "M10", "pitch": "1.5 mm", "length_mm": 60 },
    { "name": "M12", "pitch": "1.75 mm", "length_mm": 80 },
    { "name": "1/2 UNC", "pitch": "13 tpi", "length_mm": 25, "tolerance_mm": 0.05 },
    { "name": "Vise screw", "pitch": "8 tpi", "length_mm": 300, "tolerance_mm": 0.02 },
    { "name": "Feed screw", "pitch": "0.1 in", "length_mm": 400 },
    { "name": "Micrometer", "pitch": "40 tpi", "length_mm": 25 }
  ]
}
```

Build the program and give it the job. Building needs Stet, Python 3.11 or later and a C compiler. If you move the program, move the folder `main.foreign` with it.

    stet build
    tmp/main examples/lathe.json

```
Setup chart for a lead of 3 mm

Thread      Pitch    Length  Match         A   B   C   D      Cuts      Error  Drive-stud  Stud-screw  Drive-screw
M6          1 mm         30  exact        20  40  30  45  1.000000          0          45       56.25       101.25
M10         1.5 mm       60  exact        40   -   -  80  1.500000          0           -           -           90
M12         1.75 mm      80  exact        20  40  35  30  1.750000          0          45       48.75        93.75
1/2 UNC     13 tpi       25  approximate  65  40  20  50  1.950000  -0.049213       78.75        52.5          110
Vise screw  8 tpi       300  missing
Feed screw  0.1 in      400  missing
Micrometer  40 tpi       25  missing

3 threads are missing. Add one new 127-tooth gear to make 2 possible:

Thread      Pitch   Length  Match    A   B   C   D      Cuts  Error  Drive-stud  Stud-screw  Drive-screw
Vise screw  8 tpi      300  exact  127  40  20  60  3.175000      0      125.25          60          110
Feed screw  0.1 in     400  exact  127  50  20  60  2.540000      0      132.75          60          110

A is on the drive shaft, B and C are on the stud, and D is on the lead screw.
Two gears turn the screw the other way from four, so set the reverser to suit.
Lengths are in mm. Error is over the whole length, and + means too long.
```

The stud is a third shaft, between the other two. With four gears, A drives B and C drives D, and they cut lead × A/B × C/D. With two, A drives D directly, and they cut lead × A/D. The last three columns are the distances to set between the shafts' centers.

With no file, the job is read from standard input. The exit code is 0 if the chart was printed, even with missing threads. It's 2 for a bad job or command line, and 1 if the search gave an answer that failed its check.

A job with 100 gears and 100 threads usually takes 2 to 10 seconds. If you widen the extra gear's range to thousands of teeth, and the spacing limits are meters wide too, it can take minutes and gigabytes of memory.

## Three warnings
**Each `max` has to be a distance that the shafts really reach.** If it's overstated, you may be offered gears that mesh too tightly, lack their clearance or jam, and the program can't tell. For shafts that can't move, give the true distance as `max`, and that less the play that you allow as `min`, since teeth can run loose but never tight. So shafts fixed 74 mm apart, with 0.5 mm of play, have limits of 73.5 and 74.

**With two gears, move the empty stud clear of them.** They're offered only if the stud has a place within its limits where it clears both. Neither the chart nor the plate gives that place or says to move the stud, so tell your operators.

**Check a new gear's rim and keyway before you buy it.** A new size is recommended only if it's wider across the roots of its teeth than the shafts, but it may be only just wider. The strength of its rim and the room for a keyway aren't checked.

## Writing a job
Lengths are in millimeters, with up to six places. A pitch is a decimal or a fraction with a unit, such as `"1.25 mm"`, `"3/16 in"` or `"11.5 tpi"`.

| Field | Meaning |
|-|-|
| `machine.lead` | This pitch is how far the cutter advances in one turn of the work, with gears of 1 to 1. It's usually the lead screw's. |
| `machine.module_mm` | This is the size of the teeth. For a diametral pitch P, it's 25.4 / P. If that isn't exact in six places, round it down and allow a little play. |
| `machine.shaft_diameter_mm` | This is the shafts' diameter, with any bushes or nuts that a gear could hit. |
| `machine.clearance_mm` | This is the least gap between a gear's teeth and a shaft that it isn't on. With an idler, it's also the least between A's teeth and D's. |
| `machine.spacing_mm` | These are the `min` and `max` distances between each two shafts' centers. |
| `machine.idler` | If you set this to `true`, a setup may have three gears. A then drives D through one of your gears on the stud, which is shown under B and doesn't change the ratio. |
| `machine.direction` | Give this if you want the chart to show each thread's hand, as described below. |
| `gears` | List each gear's number of teeth, once for each copy. |
| `threads` | Each has a `name`, a `pitch` and the workpiece's `length_mm`. It has to be cut exactly unless it has a `tolerance_mm`, which is the most error over that length. |
| `extra_gear` | These are the `min` and `max` teeth of a gear that may be recommended. If you leave it out, they're 18 and 200. |

Two gears cut the opposite hand from three or four. For the program to allow for that, give `direction` two fields. `reverser` says whether the machine has one, and `stud_cuts` is the hand, `right` or `left`, that three or four gears cut when they aren't reversed. A thread may then give its `hand`, which is `right` by default. With a reverser, each row says how to set it. Without one, a thread gets only gears that cut its hand. [examples/idler_and_hands.json](examples/idler_and_hands.json) is such a job.

## Making a plate
With `--plate`, the same job gives a short plate for the gear cover in place of the chart. It leaves out missing threads and repeated rows.

    tmp/main --plate examples/lathe.json

```
Change gears for a lead of 3 mm

Pitch    Match         A   B   C   D      Error
1 mm     exact        20  40  30  45          0
1.5 mm   exact        40   -   -  80          0
1.75 mm  exact        20  40  35  30          0
13 tpi   approximate  65  40  20  50  -0.196851

A is on the drive shaft, B and C are on the stud, and D is on the lead screw.
Two gears turn the screw the other way from four, so set the reverser to suit.
With gears on the stud, set A and D as far apart as the machine and the gears allow.
Error is in mm for each 100 mm of thread, and + means too long.
```

An approximate row was within the tolerance of a thread in the job, and may not be for a longer workpiece. The 13 tpi row above cuts a 300 mm screw 0.59 mm short.

## What's proved
Python's `fractions` module searches for the gears, and nothing is proved about the Python. Each setup that it proposes is checked in Stet on every run, and if one fails there's no chart or plate. The check is proved to refuse no setup that works, and these are proved of each one that passes:

- It uses no more copies of a gear than you own, counting the extra gear under the recommendation.
- It's called exact if, and only if, the ratios are equal as fractions.
- At the distances on the chart, its gears mesh within the limits and clear the shafts that they aren't on. An empty stud has a place where it clears both gears. There's an idler only if the machine takes one, and then A and D clear each other.
- It keeps those clearances if the drive shaft and the lead screw are fixed at their `max`, so long as an empty stud's limits reach both shafts there.
- Its error is the error over the whole workpiece, and is within the thread's tolerance.
- If the machine has a `direction`, it cuts the hand that its row shows, with any reverser set as the row says.

These are proved too:

- A pitch is read as exactly the fraction that was written, with 25.4 mm to the inch.
- A thread is missing only if Python proposes no setup for it, and what Python is told rules out no setup that would work.
- The recommended gear is in the range, is wider across its roots than the shafts if it's a new size, and gives at least one missing thread. No other gear that Python proposed gives more.
- Each row holds its own thread and that thread's setup. Distances are exact, and errors are rounded away from zero, so only an exact thread shows 0.
- The plate has every setup of the chart's first table and no other, and its error is the true error over 100 mm. Three or four gears fit with A and D as far apart as the limits and the gears allow.

The proofs take the job as a true description of your machine. They use the geometry in [src/fit_rule.stet](src/fit_rule.stet), which has no guards or covers.

## What's only tested
- It's only tested that Python finds each thread's most accurate setup, that a missing thread has none, and that it proposes every extra gear that would help. Small jobs are compared with trying every arrangement, and larger ones with a second implementation, [test/reference.py](test/reference.py).
- Apart from what a pitch means, reading the job from JSON is only tested.
- So is printing the rows under the right titles, and the sentences around them, including the one that names the extra gear and the one that says how far apart to set A and D.
- So are the exit codes, and that large jobs end in good time.

`stet prove` checks the proofs, and `stet test --scripts` runs all the tests. [NOTES.md](NOTES.md) has the rules that must always hold, and the finer ones, such as how ties are broken.

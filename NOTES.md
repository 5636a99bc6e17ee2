# Notes

## Open questions about the spec
- **Is there an idler?** The spec names only two-gear and four-gear arrangements, so there's none: two gears mesh directly. On a machine whose drive shaft and lead screw can't move, few pairs do.
- **Which hand is the thread?** Two gears turn the screw the other way from four. The machine is taken to have a reverser, and the chart reminds the operator to set it.
- **How close is close enough?** The spec gives no tolerance, so each thread has its own. A thread without one has to be exact.
- **What collides?** The spec gives no geometry. All three shafts are taken to pass through both planes of gears, and each gear has to clear the two shafts that it isn't on. Guards and covers aren't modeled.

## Rules that must always hold
1. No setup uses more copies of a gear than I own.
2. A thread is labeled exact only when the ratios are equal as fractions.
3. I'm never offered gears that collide or can't mesh, however accurate they are.
4. The error on the chart is the error over my whole workpiece, and is within my tolerance.
5. A thread is called missing only if my gears can't cut it, and otherwise gets their most accurate setup.
6. If I buy the one recommended gear, I can cut every thread that it promises, and no other gear would give me more.

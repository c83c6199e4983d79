# Notes

## Open questions
- **Which formulas does the center use?** SPEC.md names none. The program uses published ones for
  breaking, runup and dune erosion, and has not been calibrated against any real storm.
- **What is a breach?** Here a dune is breached when it has lost half of its height above its toe,
  or when the mean water level stands above its crest. A breach counts as overtopping.

## Rules that must always hold
1. A stretch with missing data or a failed calculation is never listed as safe.
2. Storm counts are exact: each storm is counted once for each stretch, and the earliest hour is
   the first at which any storm overtops it.
3. A breached dune stays breached for the rest of its run.
4. Sand that leaves a dune is deposited or recorded as lost, within tolerance.
5. Every stretch is in the bulletin once, and never below one that fewer storms overtop.
6. A stretch's result doesn't depend on which other stretches or storms are run with it.

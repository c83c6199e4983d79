# Notes

## Rules that must always hold
1. A stretch is never listed as safe if it has missing data, a mark for an elevation, a failed
   calculation, a close run or an estimated run. If its toe is over 150 m behind where its ground first
   reaches half of the toe's elevation, it isn't listed as provisional either.
2. Storm counts are exact: each storm is counted once for each stretch, and the earliest hour is the
   first at which any storm overtops it.
3. A breached dune stays breached for the rest of its run.
4. Sand that leaves a dune is deposited or recorded as lost, within tolerance.
5. Every stretch is in the bulletin once, never below one that fewer storms overtop, and in the files'
   order if it ties. With `--zone`, that's each of the zone's stretches, and none that belongs only to
   other zones.
6. A stretch's result and note don't depend on which other stretches are run with it, nor a run's on
   which other storms are. So a bad level, height or period in another zone's forecast never changes the
   output, warnings or exit code of `--zone`.
7. Only the dune protects a stretch. A ripple under 0.5 m high is never taken for it when a real one
   begins within 50 m of the first rise. A rise that begins more than 50 m behind the first never makes a
   stretch safe, and ground more than 100 m behind the toe never counts as crest or sand.
8. An estimate gives the counts, hours, clearance and sand that the same numbers would give in the files.
   It never replaces a usable number, and the stretch's note says what was estimated.
9. Within the limits in README.md, each hour's water is within 0.2 m of what steps of 25 cm give on that
   hour's bed and dune.
10. Leaving out a march never changes what's printed. So the water never passes its ceiling, and an hour
    whose march could fail has none. A change to the physics has to be made in src/ceiling.stet,
    src/outlook.stet, src/site.stet and src/plain_march.stet too.

## Other rules
These are in neither SPEC.md nor README.md.

### Files
- Broken CSV, a missing or repeated column (even an unused one), a row with no name or no valid hour, no
  storms or no stretches give no bulletin at all. With `--zone`, so does such a fault in another zone's row.
- A file that's rewritten while it's read is read again. If that keeps happening, there's no bulletin.
  An erosion file that's longer afterward is taken to have been added to, and isn't read again.
- A stretch is unknown in every storm if it's in only one file or has two rows of constants, or if its
  survey is out of order, never rises above the toe, or starts on land that `--estimate` doesn't extend.
- A stretch with no zone gets only the forecast's rows with no zone. `--zone` treats those rows as another
  zone's.
- Spaces around a zone are dropped in the files, but not in the NAME of `--zone`. A NAME is refused, with
  exit code 2, before the storms file is read.

### Forecasts
- A storm lasts from the first to the last hour that any of its rows names, in any zone.
- A run also stops at an hour that has no row or a repeated one for its zone, or whose water is under
  0.1 m deep where the march starts, above any sand that has settled there. Overtopping that was found
  before then still counts, and the stretch gets a note. A run that stops early isn't close.
- A row that repeats an hour is warned of only as that. Any other is warned of for its first bad number,
  or with `--estimate` for each one that stays missing.
- A row's usable numbers count for `--estimate` even if its others are bad, and a gap may be filled across
  a repeated hour.
- A run is estimated if its survey was extended (`bed`) or any number was filled for its storm and zone
  (`forecast`), even after the hour where it stops. It's counted like any other run, and is finished if it
  reaches its end.

### The ground
- A rise that misses the 0.5 m or the 50 m by a nanometer or less meets it, to allow for rounding. So does
  a survey point that's within a nanometer of the 100 m, and a toe within one of the 150 m.
- The 100 m and the 150 m may begin or end between two survey points. The ground at exactly 100 m is the
  dune's.
- A rise's whole height decides whether it's the dune, even if it only reaches 0.5 m beyond the 100 m.
- Ground that `--estimate` adds is ordinary beach, and may reach past the range of distances that a file
  can have.
- Scatter is only averaged out of the bed that waves cross. The toe, the dune, the shoreline and the slope
  come from the points as they were surveyed.
- A march starts within 25 cm of the survey's first point, or up to 31 m inside it on the coarse
  grid (src/coarse_grid.stet). That grid is for a survey that starts 10 to 11 m deep within 1 km of a toe
  that's at most 4 m high, with an even bed, no scatter to average out, and a foreshore that slopes by
  0.033 to 0.15. Under 0.05, its ground also has to rise gently all the way to the toe's elevation.
- Each storm starts from the surveyed profile. Runup uses the surveyed slope from the shoreline to the toe
  throughout, and is likely too high where that's much steeper than a natural beach.
- Eroded sand settles between the toe and 2 m below mean sea level, up to the toe's elevation. What doesn't
  fit is recorded as lost.
- Sand is counted in cubic centimeters for each meter of shore, and every dune has at least one. The
  quarter more that makes a run close is rounded up to one.

### What's printed
- The files' order is that in which the profiles file first names the stretches, whether or not they can
  be used. Those that only the erosion file names follow, in its order.
- Clearances are ranked to the millimeter.
- The first line counts provisional stretches if it lists any, and always with `--estimate`. With `--zone`,
  it names the zone, as in `3 stretches of zone north in 2 storms`.
- A note gives any problem, then any close call, then any estimate. Only a provisional stretch's note has
  the close call. In `--runs`, a close run has `close to failing` as its problem.
- The note `there's no dune within 150 m of the beach` is only given if there's no other reason to refuse
  the stretch.

# Notes

## Rules that must always hold
1. A stretch with missing data or a failed calculation is never listed as safe.
2. Storm counts are exact: each storm is counted once for each stretch, and the earliest hour is
   the first at which any storm overtops it.
3. A breached dune stays breached for the rest of its run.
4. Sand that leaves a dune is deposited or recorded as lost, within tolerance.
5. Every stretch is in the bulletin once, and never below one that fewer storms overtop. With `--zone`,
   that's each of the zone's stretches, and none that belongs only to other zones.
6. A stretch's result doesn't depend on which other stretches or storms are run with it.
7. A ripple under 0.5 m high is never taken for the dune when a real one begins within 50 m of the
   first rise.
8. A rise that begins more than 50 m behind the first one never makes a stretch safe.
9. Stretches that tie are listed in the files' order.
10. Leaving out a march never changes what's printed. So the water never passes its ceiling, and an
    hour whose march could fail has none. A change to the physics has to be made in src/ceiling.stet,
    src/outlook.stet, src/site.stet and src/plain_march.stet too.
11. Within the limits in README.md, each hour's water is within 0.2 m of what steps of 25 cm give on that
    hour's bed and dune.
12. Ground more than 100 m behind the toe never counts as the dune's crest or sand.
13. A stretch with a mark for an elevation is never listed as safe.
14. A stretch with an estimated run is never listed as safe, and its note says what was estimated.
15. An estimate gives the counts, hours, clearance and sand that the same numbers would give in the
    files. It never replaces a usable number.
16. A stretch that needs no estimate has the same results with `--estimate` as without.
17. A bad level, height or period in another zone's forecast never changes the output, warnings or exit
    code of `--zone`.
18. A stretch has the same results and note with `--zone` as without.
19. A stretch whose toe is over 150 m landward of where its ground first reaches half of the toe's
    elevation is never listed as safe or provisional.
20. A stretch with a close run is never listed as safe.

## Other rules
- A dune is breached when it has lost over half of its height above its toe, or when the mean water
  level stands above its crest. A breach counts as overtopping.
- A rise that misses the 0.5 m or the 50 m by a nanometer or less meets it, to allow for rounding.
  So does a survey point that's within a nanometer of the 100 m, and a toe within one of the 150 m.
- A rise's whole height decides whether it's the dune, even if it only reaches 0.5 m beyond the 100 m.
- The ground between survey points is a straight line, however far apart they are. So a blank cell
  counts as missing data, but a survey row that was left out can't be noticed.
- A number outside its range in src/sheet.stet counts as missing. That catches -999 and 9999, except
  as a distance.
- A stretch is unknown in every storm if it's in only one file, has a bad number or two rows of
  constants, or if its survey is out of order, starts on land or never rises above the toe. With
  `--estimate`, only a start above half of the toe's elevation counts as on land.
- An extended survey may reach past the range of distances that a file can have.
- A storm lasts from the first to the last hour that any of its rows names, in any zone, even with
  `--zone`. A run stops at the first hour that's missing, repeated or bad for its zone, unless
  `--estimate` filled it, or whose water doesn't cover the survey's start. An extended survey starts at
  -20 m.
- A row's usable numbers count for `--estimate` even if its others are bad. A gap may be filled across
  a repeated hour. A number that's filled after the hour where a run stops still makes it estimated.
- Without `--estimate`, a row is warned of for its first bad number. With it, there's a warning for each
  one that stays missing. A row that repeats an hour is only warned of as that.
- That start is the grid's last node, which is within 25 cm of the first point. It needs 0.1 m of
  water, above any sand that has settled there.
- Scatter is only averaged out of the bed that waves cross. The toe, the dune, the shoreline and the
  slope come from the points as they were surveyed.
- An ordinary sandy beach keeps a coarser grid, so that the examples' answers stand, and its last
  node may be up to 31 m short. That's a survey that starts 10 to 11 m deep within 1 km of a toe
  that's at most 4 m high, with an even bed and a foreshore that slopes by 0.033 to 0.15. Under 0.05, its
  ground also has to rise gently all the way to the toe's elevation.
- Overtopping that was found before a run stopped still counts, and the stretch gets a note.
- Zones match by exact name. A stretch with no zone gets only the rows with no zone.
- Spaces around a zone are dropped in the files, but not in the NAME of `--zone`.
- `--zone` lists a stretch if any of its erosion rows names the zone, or if it has no such rows at all.
  One whose rows all have a blank zone is in no zone's bulletin.
- A NAME that's empty or in no erosion row is refused before the storms file is read.
- Broken CSV, a missing or repeated column, a row with no name or no valid hour, no storms or no
  stretches give no bulletin at all. That goes for a repeated column that isn't used, too.
- A file that's rewritten while it's read is read again. If that keeps happening, there's no bulletin.
  An erosion file that's longer afterward is taken to have been added to, and isn't read again.
- Stretches that as many storms overtop are ranked by earliest hour and then by breaches. Unknown
  ones come next, then provisional ones and then safe ones, each least clearance first, to the
  millimeter.
- Stretches that still tie go in the order in which the profiles file first names them, whatever made
  them unknown. Those that only the erosion file names follow, in its order.
- `--runs` isn't ranked. It lists every stretch in that same order, whether or not it could be used.
- Each storm starts from the surveyed profile. Runup uses the surveyed slope from the shoreline to
  the toe throughout, and is likely too high where that's much steeper than a natural beach.
- The shoreline is where the ground last rises through mean sea level in front of the toe, even if
  there's a bar or a ripple further out.
- Eroded sand settles between the toe and 2 m below mean sea level, up to the toe's elevation. What
  doesn't fit is recorded as lost.
- Sand is counted in cubic centimeters for each meter of shore, and every dune has at least one. The
  quarter more that makes a run close is rounded up to one.
- A run that stops early isn't close, whatever it had lost by then.

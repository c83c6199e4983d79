# Reviews

## 2027-01-09, of f69b788

### Bugs, worst first

**1. A dune that steps of 25 cm wash away is listed as safe, with 0.91 m to spare.**

    stretch,distance_m,elevation_m
    A,-500,-10
    A,0,0
    A,80,3
    A,85,6.2
    A,95,6.2
    A,101,3

    stretch,toe_m,coefficient,loss_share
    A,3,0.0014,1

    storm,hour,level_m,height_m,period_s
    s,0,2,5,12
    (and the same for each hour up to 47)

- **Right answer:** not safe, by rule 11 in NOTES.md. Every hour is within README.md's limits: 5 m waves
  start in 12 m of water, the bed is an even slope, and no sand settles. With the program's steps set to
  25 cm, the dune is overtopped and breached in hour 44, all of its 49.6 m3 goes, and the water is
  0.79 m above what's left. A separate model in doubles also has the whole dune gone by the storm's end.
- **What it did:** `safe`, clearance 0.91 m, exit code 0. `--runs` says `held`, with a crest of 4.67 m.
- With a loss share of 0.2, it's safe with 0.84 m. If the survey starts at `-499,-9.98`, which is the same
  ground, the program itself says overtopped and breached.
- In a sweep of flat-topped dunes in steady storms, steps of 25 cm overtopped 154 of the 74,991 that were
  called safe, and 32 of them by over 0.2 m. README.md's promise for a single hour held.

**2. A dense survey with 10 cm of scatter, as from lidar, takes 93 s where one with 5 cm takes 1.1 s.**

Use the erosion and storms files of `test/full_size.py 800 1000`. Give each of the stretches s0 to s799
a point every 0.5 m from x = -1000 to 114.5. Its elevation is `-0.1 * (-x) ** (2/3)` below x = 0,
`0.05 * x` up to 60, and then `3 + 5 * sin((x - 60) / 50 * pi)`, plus `gauss(0, 0.1)`, to two decimals.

- **Right answer:** the bulletin in seconds. These are plain sandy beaches, and README.md allows "a few
  times as long" even for a reef.
- **What it did:** took 93 s on four cores, and over 100 s in another try. With `gauss(0, 0.05)` it took
  1.1 s, for nearly the same counts (410 overtopped, against 412). A point every meter with 10 cm of
  scatter took 18 s.

### For the owner to decide
These follow the written rules, but could hurt a user. Unless it says otherwise, each was tried on the
sample's Town Beach, and gave no warning and exit code 0.

1. **A large clearance doesn't mean that a dune is far from failing,** though README.md offers it as the
   margin. With the dune `50,3 55,8.9 68,3`, a loss share of 1 and a sea of `1.5,5,12`, 72 hours give safe
   with 2.40 m, and 73 give a breach. Should the bulletin show how near a breach is?
2. **A stretch with a blank or mistyped zone is in no district's bulletin.** With A in zone `n`, and B in no
   zone and overtopped, `--zone n` lists only A. The same goes for a B in zone `N`, which the whole coast's
   bulletin would show as unknown. A stretch with no erosion row is shown to everyone. Should these be?
3. **An erosion file that's cut short can make a stretch safe.** If `coefficient` is the last column, and
   `0.0014` is cut to `0.00`, a breach in hour 7 of a sea of `2,5,12` becomes safe with 1.20 m. README.md
   warns only of the storms file, where losing the last storm did turn overtopped into safe.
4. **Some likely marks for a missing value count as measured.** In that same storm, a crest of 99.999 is safe
   with 95.60 m, and a last distance of 9999 is safe with 1.19 m. A level of -9.99 in a storm's worst
   hour is taken as a very low tide.
5. **One centimeter in a runnel flips the verdict,** since it moves the shoreline. With `20,2 30,0` added to
   the beach, a sea of `1,3,10` is safe with 3.04 m. With `30,-0.01` it overtops.
6. **A survey that starts in 5 cm of water is called safe** in waves of 6 m, though README.md promises no
   accuracy there. Nothing in the bulletin shows which stretches are outside its limits.
7. **`--zone` doesn't wholly ignore other zones' rows,** as the ticket asks. One more hour in another zone's
   forecast makes this zone unknown, with exit code 1. That's the open question in NOTES.md.

### What was tried, and held
- 1,200 drawn coasts, with reefs, extreme seas and gaps, against a build that marches every hour. The
  bulletin, `--runs`, warnings and exit codes were the same, with or without `--estimate`.
- 300,000 single hours within README.md's limits, against steps of 25 cm. The worst was 0.16 m off.
- On 250 drawn coasts: the bulletin against counts from `--runs`, each zone against its part of the whole,
  and `--estimate` against gaps filled by a separate script. Also the same files with the storms' rows and
  all columns shuffled, quotes, line breaks in cells, CRLF, a byte order mark and numbers written other ways.
- Rows or files given twice, odd names and numbers, the last valid hour, and sheer and 200 km beaches.
- Pipes, and a storms file behind a link that was rewritten or replaced during a run.
- On 800 stretches: 200,000 storms of one hour (13 s), and one storm of 40 years (37 s and 1.4 GB).

### What's called proved
Three slips, made together in a copy, passed `stet prove`: losing all eroded sand whatever the loss share,
comparing a file only with how it looked after it was read, and letting a later group of rows shorten its
storm. The tests caught each of them, and README.md now says that these are only tested.

## 2027-01-09, second review, of 7b91f54
The code is as it was for the review above, so its two bugs are still open.

### Bugs, worst first

**1. A flooded stretch whose dune is no higher than `toe_m` is safe by 33.48 m, from a hill 2 km inland.**

    stretch,distance_m,elevation_m
    A,-900,-11
    A,-500,-7.5
    A,-200,-4
    A,-60,-1.8
    A,0,0
    A,40,2.5
    A,48,3
    A,66,2
    A,2000,2
    A,2080,40

    stretch,toe_m,coefficient,loss_share
    A,3,0.0014,0.2

    storm,hour,level_m,height_m,period_s
    s,0,5,5,12

- **Right answer:** overtopped or unknown, and never safe. Still water stands 2 m over the dune, and 3 m
  over the 2 km of land behind it. With a dune 1 cm higher, `48,3.01`, the program says overtopped and
  breached. Without the hill, a crest below the toe is unknown. A user would get this by surveying a dune
  that the last storm flattened, and keeping the erosion file.
- **What it did:** `safe`, clearance 33.48 m, no note and exit code 0. It's the same with `48,2.9`.
- A road 5 m high and 250 m behind that 2.9 m dune also makes it safe, by 0.84 m, in a sea of `2.5,5,12`.
- This follows the letter of "Which rise is the dune", since the hill is the first rise, so the owner
  should see the cure. It's listed as a bug because the owner has twice ruled that a far hill gives no
  protection (the tickets in 896453c and 62d086f), and README.md's limits of the rule don't mention it.

**2. In a single hour, a dune is safe though steps of 25 cm put the water 0.23 m over it.**

Give stretch A these points, the constants `3.75,0.0014,0.2`, and one hour with a sea of `1.56,6.49,30`:

    -833,-11.42  -246,-7.81  -16.7,0.03  41.7,0.01  59.7,1.71  60.5,2.5  107.2,3.75
    115,6.18  150,6.18  160,3

- **Right answer:** overtopped, by rule 11 in NOTES.md. The hour is within README.md's limits: the survey
  starts in 12.98 m of water, the flat is 1.5 m under the level, and the bed is nowhere as steep as 1 in 1.
  Steps of 25 cm reach 6.41 m, both in a build that takes them and in a separate model in doubles.
- **What it did:** `safe`, clearance 0.01 m, exit code 0. Its water is 0.25 m too low.
- Unlike the first review's bug 1, this needs no erosion, and breaks README.md's promise for one hour.
- It's a narrow miss in a rare sea, and took a guided search. The worst found was 0.28 m, and 0.22 m
  with periods of up to 20 s. All were on surveys that start 10 to 12 m deep within 1 km of the toe.

### For the owner to decide
These follow the written rules, but could hurt a user. Unless it says otherwise, each is the sample's Town
Beach in 12 hours of a sea of `2,5,12`, which breach it. None gave a warning.

1. **An elevation of 0 that stands for "not measured" counts as ground.** With `-60,0` for `-60,-1.8`, the
   stretch is safe with 1.89 m. A survey that records the water's surface as 0 would do the same.
2. **A mark that has been through single precision isn't one.** A crest of 99.90000153, which is how 99.9
   can come out of such a file, is safe with 95.50 m.
3. **A hill within 100 m hides the loss of the dune,** as README.md warns. With the ground
   `40,3 48,4 60,3.1 120,3.1 140,12 200,12`, an hour of `5,5,12` puts still water 1 m over the dune, and it's
   safe with 4.55 m. With `60,3` it's breached. Should the bulletin show how far back its crest is?
4. **`--estimate` can take away an overtopping that the files alone give.** With the surveys of
   `test/full_size.py 800 1000` cut at x = -100, 42 of the 624 overtopped stretches become provisional.
   They then rank with those that never overtopped, and have the same note.
5. **`--zone z0 --zone z1` lists only z1,** on that same coast. With `--runs`, nothing shows that z0 was
   dropped. Should a second `--zone` be refused?

### What was tried, and held
- About 2 million single hours, in a search that climbs toward the largest shortfall against steps of
  25 cm. Most were on surveys like bug 2's. In the 180,000 that could be of any kind, the worst was 0.09 m.
- 250,000 degenerate surveys, with points a last bit apart or exactly at each limit, in extreme seas,
  with and without `--estimate`. None panicked or hung, and the bulletin's counts were those of `--runs`.
- 3,000 barred beaches, changing one thing at a time. Shifting the distances, or adding points on the same
  lines, changed no clearance. A slightly worse sea never raised one by over 0.14 m. After up to 48 hours of
  deposits, the clearance was within 0.07 m of what steps of 25 cm give.
- The load of 800 stretches in 1,000 storms, with its rows interleaved, reversed, doubled or quoted, long
  decimals, tides of 4 m, scattered periods, wading surveys, or one core. Also a zone for each stretch, in
  50 storms. None took over 3 s.
- A full or closed output (exit code 3), a full or closed error stream, files swapped, empty or fed from
  `--runs`, and a spreadsheet's spare columns (ignored) and rows (refused).

The first review's bug 1 also shows in the project's own load. In the first 100 storms of
`test/full_size.py 800 1000`, s337 is safe with 1.16 m, and steps of 25 cm breach it in hour 56 of storm90.
Whether each of those hours is within README.md's limits wasn't checked.

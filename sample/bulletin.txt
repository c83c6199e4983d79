6 stretches in 3 storms: 3 overtopped, 1 unknown, 2 safe

rank  stretch      verdict     overtop  breach  unknown  earliest hour  clearance  note
   1  The Narrows  overtopped        2       2        0              7          -
   2  Town Beach   overtopped        1       1        0              8          -
   3  Reef Cove    overtopped        1       1        0              9          -
   4  Old Pier     unknown           0       0        3              -          -  profiles, line 42: elevation_m isn't a number from -900 to 150
   5  Long Sands   safe              0       0        0              -     1.47 m
   6  Gull Point   safe              0       0        0              -     2.70 m

The cycle repeats every 202 s. No order of these moves gives a shorter one, with the tanks taken as listed.
Tanks are used in turn, so the moves below cover 2 cycles (404 s).

Start (s)  End (s)  From            To
        0       12  load            1a Piranha
       28       41  7b SC-2         8b Final rinse
       45       58  8a Final rinse  unload
       75       87  2 Hot rinse     3a SC-1
       96      108  1b Piranha      2 Hot rinse
      116      128  4 Rinse 1       5 HF dip
      132      145  6 Rinse 2       7b SC-2
      158      170  5 HF dip        6 Rinse 2
      178      190  3b SC-1         4 Rinse 1
      202      215  load            1b Piranha
      230      243  7a SC-2         8a Final rinse
      247      259  8b Final rinse  unload
      277      290  2 Hot rinse     3b SC-1
      298      311  1a Piranha      2 Hot rinse
      318      330  4 Rinse 1       5 HF dip
      334      346  6 Rinse 2       7a SC-2
      360      372  5 HF dip        6 Rinse 2
      380      393  3a SC-1         4 Rinse 1

The old timing checker passed both plans, and measured them as follows.

Soak (s)       Shortest  Longest  Old      New
1 Piranha           280      330  280  285-286  uses 2 of 2 tanks
2 Hot rinse         150      240  150  168-169  crosses into the next cycle
3 SC-1              270      300  270  292-293  uses 2 of 2 tanks
4 Rinse 1           120      200  120  127-128  crosses into the next cycle
5 HF dip             30       32   30       30
6 Rinse 2           120      200  120      164  crosses into the next cycle
7 SC-2              270      300  270  287-288  uses 2 of 2 tanks
8 Final rinse       180      300  180      206  uses 2 of 2 tanks

                           Old    New
Cycle (s)                 1554    202
Arm moving (s)             134    190
Most batches in the line     1      9
Batches per hour          2.32  17.82

The cycle is 1352 s shorter, and gives 7.69 times the output.

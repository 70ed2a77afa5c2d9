The cycle repeats every 309 s. No order of these moves gives a shorter one.

Start (s)  End (s)  From           To
        0       12  load           1 Piranha
       25       37  8 Final rinse  unload
       42       54  7 SC-2         8 Final rinse
       59       71  6 Rinse 2      7 SC-2
      112      124  4 Rinse 1      5 HF dip
      156      168  5 HF dip       6 Rinse 2
      209      221  3 SC-1         4 Rinse 1
      226      238  2 Hot rinse    3 SC-1
      292      304  1 Piranha      2 Hot rinse

The old timing checker passed both plans, and measured them as follows.

Soak (s)       Shortest  Longest  Old  New
1 Piranha           280      330  280  280
2 Hot rinse         150      240  150  231  crosses into the next cycle
3 SC-1              270      300  270  280  crosses into the next cycle
4 Rinse 1           120      200  120  200  crosses into the next cycle
5 HF dip             30       32   30   32
6 Rinse 2           120      200  120  200  crosses into the next cycle
7 SC-2              270      300  270  280  crosses into the next cycle
8 Final rinse       180      300  180  280  crosses into the next cycle

                           Old    New
Cycle (s)                 1544    309
Arm moving (s)             124    160
Most batches in the line     1      7
Batches per hour          2.33  11.65

The cycle is 1235 s shorter, and gives 5.00 times the output.

// The command on lines that have more tanks than their timing needs.
import ../main { bath, line_of, run_on }

with main

// Dip's timing needs one tank, but its twin makes every trip from Etch equally long.
fn etch_and_dip() -> List<u8> {
  line_of([bath("Etch", 700, "[1300]", 200, 220), bath("Dip", 1900, "[2500]", 30, 30)], 3200)
}

test "a spare tank may halve the cycle" {
  expect run_on(etch_and_dip()) == 0
  expect Stdout.out == """
    The cycle repeats every 117 s. No order of these moves gives a shorter one, with the tanks taken as listed.
    Tanks are used in turn, so the moves below cover 2 cycles (234 s).

    Start (s)  End (s)  From     To
            0       12  load     1a Etch
           22       35  2a Dip   unload
           96      109  1b Etch  2b Dip
          117      130  load     1b Etch
          139      151  2b Dip   unload
          213      226  1a Etch  2a Dip

    The old timing checker passed both plans, and measured them as follows.

    Soak (s)  Shortest  Longest  Old      New
    1 Etch         200      220  200  200-201  uses 2 of 2 tanks
    2 Dip           30       30   30       30  uses 2 of 2 tanks

                                Old    New
    Cycle (s)                   278    117
    Arm moving (s)               48     58
    Most batches in the line      1      3
    Batches per hour          12.95  30.77

    The cycle is 161 s shorter, and gives 2.38 times the output.

    """
}

test "the first bath may have a spare tank" {
  source =
    line_of([bath("Dip", 700, "[1300]", 30, 60), bath("Rinse", 1900, "[2500]", 60, 90)], 3200)
  expect run_on(source) == 0
  expect Stdout.out == """
    The cycle repeats every 64 s. No order of these moves gives a shorter one, with the tanks taken as listed.
    Tanks are used in turn, so the moves below cover 2 cycles (128 s).

    Start (s)  End (s)  From      To
            0       12  load      1a Dip
           18       31  2a Rinse  unload
           43       56  1a Dip    2a Rinse
           64       77  load      1b Dip
           82       94  2b Rinse  unload
          107      120  1b Dip    2b Rinse

    The old timing checker passed both plans, and measured them as follows.

    Soak (s)  Shortest  Longest  Old    New
    1 Dip           30       60   30  30-31  uses 2 of 2 tanks
    2 Rinse         60       90   60     90  uses 2 of 2 tanks

                                Old    New
    Cycle (s)                   138     64
    Arm moving (s)               48     58
    Most batches in the line      1      3
    Batches per hour          26.09  56.25

    The cycle is 74 s shorter, and gives 2.16 times the output.

    """
}

test "a spare tank that gives no shorter cycle isn't used" {
  source = line_of(
    [bath("Strip", 700, "[1300, 1900]", 300, 305), bath("Rinse", 2500, "[3100, 3700]", 120, 130)],
    4400,
  )
  expect run_on(source) == 0
  expect Stdout.out == """
    The cycle repeats every 121 s. No order of these moves gives a shorter one, with the tanks taken as listed.
    Tanks are used in turn, so the moves below cover 6 cycles (726 s).

    Start (s)  End (s)  From      To
            0       12  load      1a Strip
           73       86  1b Strip  2a Rinse
           93      106  2b Rinse  unload
          121      134  load      1b Strip
          194      207  1c Strip  2b Rinse
          214      229  2a Rinse  unload
          242      257  load      1c Strip
          315      330  1a Strip  2a Rinse
          335      348  2b Rinse  unload
          363      375  load      1a Strip
          436      451  1b Strip  2b Rinse
          456      471  2a Rinse  unload
          484      497  load      1b Strip
          557      569  1c Strip  2a Rinse
          577      590  2b Rinse  unload
          605      620  load      1c Strip
          678      694  1a Strip  2b Rinse
          698      713  2a Rinse  unload

    The old timing checker passed both plans, and measured them as follows.

    Soak (s)  Shortest  Longest  Old      New
    1 Strip        300      305  300  300-303  uses 3 of 3 tanks
    2 Rinse        120      130  120  125-129  uses 2 of 3 tanks

                               Old    New
    Cycle (s)                  475    121
    Arm moving (s)              55     63
    Most batches in the line     1      4
    Batches per hour          7.58  29.75

    The cycle is 354 s shorter, and gives 3.93 times the output.

    """
}

test "a pace may need a spare tank" {
  expect run_on(etch_and_dip(), pace: "150") == 0
  expect Stdout.out.starts_with("The cycle repeats every 150 s, as asked.\n")
  expect Stdout.out.utf8_lossy().count("uses 2 of 2 tanks") == 2
}

test "a paced report counts a spare tank as used" {
  expect run_on(etch_and_dip(), pace: "215") == 0
  expect Stdout.out == """
    The cycle repeats every 215 s, as asked.
    Tanks are used in turn, so the moves below cover 2 cycles (430 s).

    Start (s)  End (s)  From     To
            0       12  load     1a Etch
           17       30  1b Etch  2b Dip
           60       72  2b Dip   unload
          215      228  load     1b Etch
          232      245  1a Etch  2a Dip
          275      288  2a Dip   unload

    The old timing checker passed both plans, and measured them as follows.

    Soak (s)  Shortest  Longest  Old      New
    1 Etch         200      220  200  219-220  uses 2 of 2 tanks
    2 Dip           30       30   30       30  uses 2 of 2 tanks

                                Old    New
    Cycle (s)                   278    215
    Arm moving (s)               48     52
    Most batches in the line      1      2
    Batches per hour          12.95  16.74

    The cycle is 63 s shorter, and gives 1.29 times the output.

    """
}

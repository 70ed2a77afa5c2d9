// The command on lines with extra tanks, which it takes as listed.
import ../main { bath, line_of, run_on }
import ../samples { twins }

with main

const twins_report: [u8] = embed "../../examples/rca-clean-twins.txt"

// Listed the other way round, these tanks give a cycle of 159 s.
fn far_tank_first() -> List<u8> { line_of([bath("Etch", 700, "[9000, 1300]", 285, 290)], 2000) }

test "the example with twin tanks is planned" {
  expect run_on(twins) == 0 and Stdout.out == twins_report
  expect Stdout.out.starts_with("The cycle repeats every 202 s. No order of these moves gives a")
}

test "a twin tank is used in turn" {
  source = line_of([bath("Etch", 700, "[1300]", 285, 330)], 2000)
  expect run_on(source) == 0
  expect Stdout.out == """
    The cycle repeats every 159 s. No order of these moves gives a shorter one, with the tanks taken as listed.
    Tanks are used in turn, so the moves below cover 2 cycles (318 s).

    Start (s)  End (s)  From     To
            0       12  load     1a Etch
          139      151  1b Etch  unload
          159      172  load     1b Etch
          298      311  1a Etch  unload

    The old timing checker passed both plans, and measured them as follows.

    Soak (s)  Shortest  Longest  Old      New
    1 Etch         285      330  285  285-286  uses 2 of 2 tanks

                                Old    New
    Cycle (s)                   317    159
    Arm moving (s)               32     36
    Most batches in the line      1      2
    Batches per hour          11.36  22.64

    The cycle is 158 s shorter, and gives 1.99 times the output.

    """
}

test "a bath's one tank may be reached from either of two" {
  source = line_of(
    [
      bath("SC-1", 700, "[1300]", 170, 190),
      bath("Rinse", 1900, "[2500]", 110, 140),
      bath("HF dip", 3100, none, 30, 32),
    ],
    3800,
  )
  expect run_on(source) == 0
  expect Stdout.out == """
    The cycle repeats every 105 s. No order of these moves gives a shorter one, with the tanks taken as listed.
    Tanks are used in turn, so the moves below cover 2 cycles (210 s).

    Start (s)  End (s)  From      To
            0       12  load      1a SC-1
           19       31  2b Rinse  3 HF dip
           62       74  3 HF dip  unload
           84       97  1b SC-1   2b Rinse
          105      118  load      1b SC-1
          124      137  2a Rinse  3 HF dip
          167      179  3 HF dip  unload
          189      202  1a SC-1   2a Rinse

    The old timing checker passed both plans, and measured them as follows.

    Soak (s)  Shortest  Longest  Old      New
    1 SC-1         170      190  170  176-177  uses 2 of 2 tanks
    2 Rinse        110      140  110      132  uses 2 of 2 tanks
    3 HF dip        30       32   30    30-31

                               Old    New
    Cycle (s)                  372    105
    Arm moving (s)              62     72
    Most batches in the line     1      4
    Batches per hour          9.68  34.29

    The cycle is 267 s shorter, and gives 3.54 times the output.

    """
}

test "three tanks and two repeat after six cycles" {
  source = line_of(
    [bath("Strip", 700, "[1300, 1900]", 475, 535), bath("Rinse", 2500, "[3100]", 305, 365)],
    3800,
  )
  expect run_on(source) == 0
  expect Stdout.out == """
    The cycle repeats every 172 s. No order of these moves gives a shorter one, with the tanks taken as listed.
    Tanks are used in turn, so the moves below cover 6 cycles (1032 s).

    Start (s)  End (s)  From      To
            0       12  load      1a Strip
          123      136  2a Rinse  unload
          146      159  1b Strip  2a Rinse
          172      185  load      1b Strip
          295      307  2b Rinse  unload
          318      331  1c Strip  2b Rinse
          344      359  load      1c Strip
          467      480  2a Rinse  unload
          490      505  1a Strip  2a Rinse
          516      528  load      1a Strip
          639      651  2b Rinse  unload
          662      677  1b Strip  2b Rinse
          688      701  load      1b Strip
          811      824  2a Rinse  unload
          834      846  1c Strip  2a Rinse
          860      875  load      1c Strip
          983      995  2b Rinse  unload
         1006     1022  1a Strip  2b Rinse

    The old timing checker passed both plans, and measured them as follows.

    Soak (s)  Shortest  Longest  Old      New
    1 Strip        475      535  475  475-478  uses 3 of 3 tanks
    2 Rinse        305      365  305  305-309  uses 2 of 2 tanks

                               Old    New
    Cycle (s)                  832    172
    Arm moving (s)              52     64
    Most batches in the line     1      5
    Batches per hour          4.33  20.93

    The cycle is 660 s shorter, and gives 4.84 times the output.

    """
}

test "four tanks and three repeat after twelve cycles" {
  source = line_of(
    [
      bath("Nitride", 700, "[1300, 1900, 2500]", 840, 860),
      bath("Rinse", 3100, "[3700, 4300]", 475, 485),
    ],
    5000,
  )
  expect run_on(source) == 0
  expect Stdout.out == """
    The cycle repeats every 230 s. No order of these moves gives a shorter one, with the tanks taken as listed.
    Tanks are used in turn, so the moves below cover 12 cycles (2760 s).

    Start (s)  End (s)  From        To
            0       12  load        1a Nitride
          166      181  1b Nitride  2a Rinse
          200      213  2b Rinse    unload
          230      243  load        1b Nitride
          396      411  1c Nitride  2b Rinse
          430      442  2c Rinse    unload
          460      475  load        1c Nitride
          626      641  1d Nitride  2c Rinse
          660      675  2a Rinse    unload
          690      706  load        1d Nitride
          856      872  1a Nitride  2a Rinse
          890      903  2b Rinse    unload
          920      932  load        1a Nitride
         1086     1102  1b Nitride  2b Rinse
         1120     1132  2c Rinse    unload
         1150     1163  load        1b Nitride
         1316     1332  1c Nitride  2c Rinse
         1350     1365  2a Rinse    unload
         1380     1395  load        1c Nitride
         1546     1558  1d Nitride  2a Rinse
         1580     1593  2b Rinse    unload
         1610     1626  load        1d Nitride
         1776     1794  1a Nitride  2b Rinse
         1810     1822  2c Rinse    unload
         1840     1852  load        1a Nitride
         2006     2024  1b Nitride  2c Rinse
         2040     2055  2a Rinse    unload
         2070     2083  load        1b Nitride
         2236     2249  1c Nitride  2a Rinse
         2270     2283  2b Rinse    unload
         2300     2315  load        1c Nitride
         2466     2479  1d Nitride  2b Rinse
         2500     2512  2c Rinse    unload
         2530     2546  load        1d Nitride
         2696     2715  1a Nitride  2c Rinse
         2730     2745  2a Rinse    unload

    The old timing checker passed both plans, and measured them as follows.

    Soak (s)   Shortest  Longest  Old      New
    1 Nitride       840      860  840  840-844  uses 4 of 4 tanks
    2 Rinse         475      485  475  475-482  uses 3 of 3 tanks

                               Old    New
    Cycle (s)                 1373    230
    Arm moving (s)              58     67
    Most batches in the line     1      6
    Batches per hour          2.62  15.65

    The cycle is 1143 s shorter, and gives 5.97 times the output.

    """
}

test "a bath uses only the front of its list of tanks" {
  source = line_of(
    [bath("Nitride", 1900, "[700, 2500, 9000]", 480, 484), bath("Rinse", 1300, "[]", 180, 181)],
    0,
  )
  expect run_on(source) == 0
  expect Stdout.out == """
    The cycle repeats every 214 s. No order of these moves gives a shorter one, with the tanks taken as listed.
    Tanks are used in turn, so the moves below cover 3 cycles (642 s).

    Start (s)  End (s)  From        To
            0       15  load        1a Nitride
           47       60  2 Rinse     unload
           68       80  1b Nitride  2 Rinse
          214      226  load        1b Nitride
          261      274  2 Rinse     unload
          282      295  1c Nitride  2 Rinse
          428      444  load        1c Nitride
          475      488  2 Rinse     unload
          496      508  1a Nitride  2 Rinse

    The old timing checker passed both plans, and measured them as follows.

    Soak (s)   Shortest  Longest  Old      New
    1 Nitride       480      484  480  480-484  uses 3 of 4 tanks
    2 Rinse         180      181  180  180-181  crosses into the next cycle

                               Old    New
    Cycle (s)                  700    214
    Arm moving (s)              40     56
    Most batches in the line     1      4
    Batches per hour          5.14  16.82

    The cycle is 486 s shorter, and gives 3.27 times the output.

    """
}

test "a twin that's no help isn't used" {
  source = line_of([bath("Etch", 700, "[1300]", 200, 200), bath("Rinse", 1900, none, 60, 60)], 2600)
  expect run_on(source) == 0
  expect Stdout.out == """
    The cycle repeats every 232 s. No order of these moves gives a shorter one, with the tanks taken as listed.

    Start (s)  End (s)  From     To
            0       12  load     1a Etch
           53       65  2 Rinse  unload
          212      225  1a Etch  2 Rinse

    The old timing checker passed both plans, and measured them as follows.

    Soak (s)  Shortest  Longest  Old  New
    1 Etch         200      200  200  200  uses 1 of 2 tanks
    2 Rinse         60       60   60   60  crosses into the next cycle

                                Old    New
    Cycle (s)                   306    232
    Arm moving (s)               46     56
    Most batches in the line      1      2
    Batches per hour          11.76  15.52

    The cycle is 74 s shorter, and gives 1.32 times the output.

    """
}

test "a cycle is only called the shortest with the tanks taken as listed" {
  expect run_on(far_tank_first()) == 0
  expect Stdout.out == """
    The cycle repeats every 317 s. No order of these moves gives a shorter one, with the tanks taken as listed.

    Start (s)  End (s)  From     To
            0       12  load     1a Etch
          297      310  1a Etch  unload

    The old timing checker passed both plans, and measured them as follows.

    Soak (s)  Shortest  Longest  Old  New
    1 Etch         285      290  285  285  uses 1 of 3 tanks

                                Old    New
    Cycle (s)                   317    317
    Arm moving (s)               32     32
    Most batches in the line      1      1
    Batches per hour          11.36  11.36

    The search found nothing shorter than the old cycle, so output is the same.

    """
}

test "a pace is only ruled out with the tanks taken as listed" {
  expect run_on(far_tank_first(), pace: "160") == 4 and Stdout.out == ""
  expect Log.lines == [
    "one-arm: a pace of 160 s is ruled out: no order of the moves can keep it, with the tanks taken as listed",
  ]
}

test "an empty list of extra tanks leaves the verdict as it is" {
  expect run_on(line_of([bath("Etch", 700, "[]", 285, 290)], 2000)) == 0
  expect Stdout.out == """
    The cycle repeats every 317 s. No order of these moves gives a shorter one.

    Start (s)  End (s)  From    To
            0       12  load    1 Etch
          297      310  1 Etch  unload

    The old timing checker passed both plans, and measured them as follows.

    Soak (s)  Shortest  Longest  Old  New
    1 Etch         285      290  285  285

                                Old    New
    Cycle (s)                   317    317
    Arm moving (s)               32     32
    Most batches in the line      1      1
    Batches per hour          11.36  11.36

    The search found nothing shorter than the old cycle, so output is the same.

    """
}

// The command with --pace: first paces that are kept, and then those that are missed.
import json
import ../layout { Amount }
import ../main { bath, line_of, run_on }
import ../samples { example, twins }

with main

test "the examples keep the paces that their owner needs" {
  (source, pace) = each((copy example, "360"), (copy twins, "250"))
  expect run_on(source, pace: pace) == 0
  expect Stdout.out.starts_with("The cycle repeats every {pace} s, as asked.\n")
}

test "a pace may need every soak at its longest" {
  source = line_of([bath("Etch", 700, none, 60, 70), bath("Rinse", 1300, none, 50, 60)], 2000)
  expect run_on(source, pace: "138") == 0
  expect Stdout.out == """
    The cycle repeats every 138 s, as asked.

    Start (s)  End (s)  From     To
            0       12  load     1 Etch
           16       28  2 Rinse  unload
           82       94  1 Etch   2 Rinse

    The old timing checker passed both plans, and measured them as follows.

    Soak (s)  Shortest  Longest  Old  New
    1 Etch          60       70   60   70
    2 Rinse         50       60   50   60  crosses into the next cycle

                                Old    New
    Cycle (s)                   153    138
    Arm moving (s)               43     50
    Most batches in the line      1      2
    Batches per hour          23.53  26.09

    The cycle is 15 s shorter, and gives 1.11 times the output.

    """
}

test "a pace may need every soak at its shortest" {
  source = line_of(
    [
      bath("Etch", 700, none, 60, 70),
      bath("Rinse", 1300, none, 90, 100),
      bath("Final rinse", 1900, none, 40, 40),
    ],
    2600,
  )
  expect run_on(source, pace: "193") == 0
  expect Stdout.out == """
    The cycle repeats every 193 s, as asked.

    Start (s)  End (s)  From           To
            0       12  load           1 Etch
           33       45  3 Final rinse  unload
           72       84  1 Etch         2 Rinse
          174      186  2 Rinse        3 Final rinse

    The old timing checker passed both plans, and measured them as follows.

    Soak (s)       Shortest  Longest  Old  New
    1 Etch               60       70   60   60
    2 Rinse              90      100   90   90
    3 Final rinse        40       40   40   40  crosses into the next cycle

                                Old    New
    Cycle (s)                   247    193
    Arm moving (s)               57     67
    Most batches in the line      1      2
    Batches per hour          14.57  18.65

    The cycle is 54 s shorter, and gives 1.28 times the output.

    """
}

test "the old cycle is printed for a pace that's its own period" {
  source = line_of([bath("Etch", 700, none, 60, 70), bath("Rinse", 1300, none, 90, 200)], 2000)
  expect run_on(source, pace: "193") == 0
  expect Stdout.out == """
    The cycle repeats every 193 s, as asked.

    Start (s)  End (s)  From     To
            0       12  load     1 Etch
           72       84  1 Etch   2 Rinse
          174      186  2 Rinse  unload

    The old timing checker passed both plans, and measured them as follows.

    Soak (s)  Shortest  Longest  Old  New
    1 Etch          60       70   60   60
    2 Rinse         90      200   90   90

                                Old    New
    Cycle (s)                   193    193
    Arm moving (s)               43     43
    Most batches in the line      1      1
    Batches per hour          18.65  18.65

    The cycle is as long as the old one, so output is the same.

    """
}

test "a pace may need a twin tank" {
  source =
    line_of([bath("Etch", 700, "[1300]", 120, 160), bath("Rinse", 1900, none, 90, 100)], 2600)
  expect run_on(source, pace: "141") == 0
  expect Stdout.out == """
    The cycle repeats every 141 s, as asked.
    Tanks are used in turn, so the moves below cover 2 cycles (282 s).

    Start (s)  End (s)  From     To
            0       12  load     1a Etch
           17       29  1b Etch  2 Rinse
          120      132  2 Rinse  unload
          141      154  load     1b Etch
          158      171  1a Etch  2 Rinse
          261      273  2 Rinse  unload

    The old timing checker passed both plans, and measured them as follows.

    Soak (s)  Shortest  Longest  Old      New
    1 Etch         120      160  120  145-146  uses 2 of 2 tanks
    2 Rinse         90      100   90    90-91

                                Old    New
    Cycle (s)                   256    141
    Arm moving (s)               46     50
    Most batches in the line      1      2
    Batches per hour          14.06  25.53

    The cycle is 115 s shorter, and gives 1.82 times the output.

    """
}

test "a twin tank isn't used if the pace can be kept without it" {
  source = line_of([bath("Etch", 700, none, 60, 60), bath("Rinse", 1300, "[1900]", 120, 240)], 2600)
  expect run_on(source, pace: "152") == 0
  expect Stdout.out == """
    The cycle repeats every 152 s, as asked.

    Start (s)  End (s)  From      To
            0       12  load      1 Etch
           52       65  2a Rinse  unload
           72       84  1 Etch    2a Rinse

    The old timing checker passed both plans, and measured them as follows.

    Soak (s)  Shortest  Longest  Old  New
    1 Etch          60       60   60   60
    2 Rinse        120      240  120  120  uses 1 of 2 tanks

                                Old    New
    Cycle (s)                   226    152
    Arm moving (s)               46     53
    Most batches in the line      1      2
    Batches per hour          15.93  23.68

    The cycle is 74 s shorter, and gives 1.49 times the output.

    """
}

test "a pace that no order can keep is ruled out" {
  pace = each("1", "308")
  expect run_on(example, pace: pace) == 4 and Stdout.out == ""
  expect Log.lines
    == ["one-arm: a pace of {pace} s is ruled out: no order of the moves can keep it"]
}

test "a pace that's too quick is ruled out" {
  source = line_of([bath("Etch", 700, none, 60, 70), bath("Rinse", 1300, none, 50, 60)], 2000)
  expect run_on(source, pace: "88") == 4 and Stdout.out == ""
  expect Log.lines == ["one-arm: a pace of 88 s is ruled out: no order of the moves can keep it"]
}

test "a pace between two that can be kept may be ruled out" {
  source = line_of(
    [
      bath("Etch", 700, none, 60, 70),
      bath("Rinse", 1300, none, 90, 100),
      bath("Final rinse", 1900, none, 40, 40),
    ],
    2600,
  )
  expect run_on(source, pace: "170") == 4 and Stdout.out == ""
  expect Log.lines == ["one-arm: a pace of 170 s is ruled out: no order of the moves can keep it"]
}

test "a search for a pace that's cut short names --effort" {
  roomy = samples.row_of(List.filled(200, (Amount(40), Amount(900))))
  expect run_on(json.encode(roomy), pace: "2000", effort: "1") == 4 and Stdout.out == ""
  expect Log.lines == [
    "one-arm: the search for a pace of 2000 s was cut short, so a higher --effort may find a cycle",
  ]
}

test "a pace on fifty loose baths is cut short at the least effort" {
  numbers = List.filled_by(50, index => index + 1)
  baths = numbers.map(n => bath("B{n}", 600 * n, none, 30 + 97 * n % 370, 100_000))
  expect run_on(line_of(baths, 30_600), pace: "900", effort: "1") == 4 and Stdout.out == ""
  expect Log.lines == [
    "one-arm: the search for a pace of 900 s was cut short, so a higher --effort may find a cycle",
  ]
}

test "a pace that's slower than the old cycle isn't offered, and isn't called ruled out" {
  pace = each("1545", "2147483647")
  expect run_on(example, pace: pace) == 4 and Stdout.out == ""
  expect Log.lines == [
    "one-arm: no cycle is offered at a pace of {pace} s, as it would be longer than the old one (1544 s)",
  ]
}

test "a pace that's slower than the old cycle is refused, though waiting would keep it" {
  source = line_of([bath("Etch", 700, none, 60, 70), bath("Rinse", 1300, none, 90, 200)], 2000)
  expect run_on(source, pace: "360") == 4 and Stdout.out == ""
  expect Log.lines == [
    "one-arm: no cycle is offered at a pace of 360 s, as it would be longer than the old one (193 s)",
  ]
}

import system { FakeDisk, FakeEnv, FakeLog, FakeStdout }
import ./layout { Amount }
import ./old_module { OldModule }
import ./samples { example, fake_free_trips, fake_quicker_detour, plan_of }

with Env = FakeEnv.new(),
  Fs, Disk = FakeDisk.new(),
  Log = FakeLog.new(),
  Stdout, Console = FakeStdout.new()

fn run_with(arguments: [Text]) -> u8 {
  Env.arguments = copy arguments
  main()
}

// Runs the command on a file that holds `source`, and returns its exit code.
fn run_on(source: [u8], pace: Str? = none, effort: Str? = none) -> u8 {
  Fs.files["line.json"] = copy source
  var options = List<Text>()
  if pace is some(seconds) { options.extend(["--pace", seconds]) }
  if effort is some(millions) { options.extend(["--effort", millions]) }
  run_with(options + ["line.json"])
}

const example_report: [u8] = embed "../examples/rca-clean.txt"

test "the example is planned" { expect run_on(example) == 0 and Stdout.out == example_report }

const twins: [u8] = embed "../examples/rca-clean-twins.json"
const twins_report: [u8] = embed "../examples/rca-clean-twins.txt"

test "the example with twin tanks is planned" {
  expect run_on(twins) == 0 and Stdout.out == twins_report
  expect Stdout.out.starts_with("The cycle repeats every 202 s. No order of these moves gives a")
}

test "a missing file is reported" {
  expect run_with(["line.json"]) == 2
  expect Log.lines == [`one-arm: "line.json": no such file or folder`]
}

test "a mistake in the file is reported with its place" {
  expect run_on(example.replace(`"longest_s": 32`, `"longest_s": 29`)) == 2
  expect Log.lines
    == [`one-arm: line.json: "baths[4]": has a shortest soak that's above its longest`]
}

test "a bath that's listed twice is reported" {
  expect run_on(example.replace("3700", "2500")) == 2
  expect Log.lines == ["one-arm: line.json: a bath shares its position, 2500 mm"]
}

test "nothing is printed if the old checker refuses a plan" {
  OldModule.plan.answer_next(plan_of(999, [(0, 0), (1, 20)]))
  expect run_on(example) == 1 and Stdout.out == ""
  expect Log.lines
    == ["one-arm: the old checker refuses the old plan: a soak is too short at station 1"]
}

test "nothing is printed if the old checker passes the old plan and refuses the new one" {
  expect run_on(json.encode(fake_free_trips())) == 1 and Stdout.out == ""
  expect Log.lines
    == ["one-arm: the old checker refuses the new plan: the arm is late at station 1"]
}

test "nothing is printed if the search relied on trips that make a detour quicker" {
  expect run_on(json.encode(fake_quicker_detour())) == 1 and Stdout.out == ""
  expect Log.lines == ["one-arm: the old module's times make a detour quicker than the direct way"]
}

test "--effort limits the search" {
  roomy = samples.row_of(List.filled(16, (Amount(40), Amount(900))))
  expect run_on(json.encode(roomy), effort: "1") == 0
  expect Stdout.out.contains("The search was cut short")
}

test "an --effort that's out of range is refused" {
  expect run_on(example, effort: each("0", "1000000000001")) == 2 and Stdout.out == ""
  expect Log.lines == ["one-arm: --effort must be 1 to 1000000000000 (see --help)"]
}

// The arm in these cases is the example's.
fn line_of(baths: [Text], unload_mm: Int) -> List<u8> {
  arm = `{"speed_mm_per_s": 400, "acceleration_mm_per_s2": 250, "lift_s": 4, "lower_s": 4}`
  concat([
    `{"arm": `,
    arm,
    `, "load_mm": 0, "baths": [`,
    baths.join(", "),
    `], "unload_mm": `,
    "{unload_mm}}",
  ])
}

fn bath(
  name: Str,
  position_mm: Int,
  extra_tanks_mm: Str?,
  shortest_s: Int,
  longest_s: Int,
) -> Text {
  extras = if extra_tanks_mm is some(list) { ", \"extra_tanks_mm\": {list}" } else { "" }
  limits = "\"shortest_s\": {shortest_s}, \"longest_s\": {longest_s}"
  "\{\"name\": \"{name}\", \"position_mm\": {position_mm}{extras}, {limits}}"
}

test "a twin tank is used in turn" {
  source = line_of([bath("Etch", 700, "[1300]", 285, 330)], 2000)
  expect run_on(source) == 0
  expect Stdout.out == """
    The cycle repeats every 159 s. No order of these moves gives a shorter one, with the tanks taken as listed.
    Tanks are used in turn, so the moves below cover 2 cycles (318 s).

    Start (s)  End (s)  From     To
            0       12  load     1a Etch
          139      151  1b Etch  unload
          159      172  load     1b Etch
          298      311  1a Etch  unload

    The old timing checker passed both plans, and measured them as follows.

    Soak (s)  Shortest  Longest  Old      New
    1 Etch         285      330  285  285-286  uses 2 of 2 tanks

                                Old    New
    Cycle (s)                   317    159
    Arm moving (s)               32     36
    Most batches in the line      1      2
    Batches per hour          11.36  22.64

    The cycle is 158 s shorter, and gives 1.99 times the output.

    """
}

test "a bath's one tank may be reached from either of two" {
  source = line_of(
    [
      bath("SC-1", 700, "[1300]", 170, 190),
      bath("Rinse", 1900, "[2500]", 110, 140),
      bath("HF dip", 3100, none, 30, 32),
    ],
    3800,
  )
  expect run_on(source) == 0
  expect Stdout.out == """
    The cycle repeats every 105 s. No order of these moves gives a shorter one, with the tanks taken as listed.
    Tanks are used in turn, so the moves below cover 2 cycles (210 s).

    Start (s)  End (s)  From      To
            0       12  load      1a SC-1
           19       31  2b Rinse  3 HF dip
           62       74  3 HF dip  unload
           84       97  1b SC-1   2b Rinse
          105      118  load      1b SC-1
          124      137  2a Rinse  3 HF dip
          167      179  3 HF dip  unload
          189      202  1a SC-1   2a Rinse

    The old timing checker passed both plans, and measured them as follows.

    Soak (s)  Shortest  Longest  Old      New
    1 SC-1         170      190  170  176-177  uses 2 of 2 tanks
    2 Rinse        110      140  110      132  uses 2 of 2 tanks
    3 HF dip        30       32   30    30-31

                               Old    New
    Cycle (s)                  372    105
    Arm moving (s)              62     72
    Most batches in the line     1      4
    Batches per hour          9.68  34.29

    The cycle is 267 s shorter, and gives 3.54 times the output.

    """
}

test "three tanks and two repeat after six cycles" {
  source = line_of(
    [bath("Strip", 700, "[1300, 1900]", 475, 535), bath("Rinse", 2500, "[3100]", 305, 365)],
    3800,
  )
  expect run_on(source) == 0
  expect Stdout.out == """
    The cycle repeats every 172 s. No order of these moves gives a shorter one, with the tanks taken as listed.
    Tanks are used in turn, so the moves below cover 6 cycles (1032 s).

    Start (s)  End (s)  From      To
            0       12  load      1a Strip
          123      136  2a Rinse  unload
          146      159  1b Strip  2a Rinse
          172      185  load      1b Strip
          295      307  2b Rinse  unload
          318      331  1c Strip  2b Rinse
          344      359  load      1c Strip
          467      480  2a Rinse  unload
          490      505  1a Strip  2a Rinse
          516      528  load      1a Strip
          639      651  2b Rinse  unload
          662      677  1b Strip  2b Rinse
          688      701  load      1b Strip
          811      824  2a Rinse  unload
          834      846  1c Strip  2a Rinse
          860      875  load      1c Strip
          983      995  2b Rinse  unload
         1006     1022  1a Strip  2b Rinse

    The old timing checker passed both plans, and measured them as follows.

    Soak (s)  Shortest  Longest  Old      New
    1 Strip        475      535  475  475-478  uses 3 of 3 tanks
    2 Rinse        305      365  305  305-309  uses 2 of 2 tanks

                               Old    New
    Cycle (s)                  832    172
    Arm moving (s)              52     64
    Most batches in the line     1      5
    Batches per hour          4.33  20.93

    The cycle is 660 s shorter, and gives 4.84 times the output.

    """
}

test "a bath uses only the front of its list of tanks" {
  source = line_of(
    [bath("Nitride", 1900, "[700, 2500, 9000]", 480, 484), bath("Rinse", 1300, "[]", 180, 181)],
    0,
  )
  expect run_on(source) == 0
  expect Stdout.out == """
    The cycle repeats every 214 s. No order of these moves gives a shorter one, with the tanks taken as listed.
    Tanks are used in turn, so the moves below cover 3 cycles (642 s).

    Start (s)  End (s)  From        To
            0       15  load        1a Nitride
           47       60  2 Rinse     unload
           68       80  1b Nitride  2 Rinse
          214      226  load        1b Nitride
          261      274  2 Rinse     unload
          282      295  1c Nitride  2 Rinse
          428      444  load        1c Nitride
          475      488  2 Rinse     unload
          496      508  1a Nitride  2 Rinse

    The old timing checker passed both plans, and measured them as follows.

    Soak (s)   Shortest  Longest  Old      New
    1 Nitride       480      484  480  480-484  uses 3 of 4 tanks
    2 Rinse         180      181  180  180-181  crosses into the next cycle

                               Old    New
    Cycle (s)                  700    214
    Arm moving (s)              40     56
    Most batches in the line     1      4
    Batches per hour          5.14  16.82

    The cycle is 486 s shorter, and gives 3.27 times the output.

    """
}

test "a twin that's no help isn't used" {
  source = line_of([bath("Etch", 700, "[1300]", 200, 200), bath("Rinse", 1900, none, 60, 60)], 2600)
  expect run_on(source) == 0
  expect Stdout.out == """
    The cycle repeats every 232 s. No order of these moves gives a shorter one, with the tanks taken as listed.

    Start (s)  End (s)  From     To
            0       12  load     1a Etch
           53       65  2 Rinse  unload
          212      225  1a Etch  2 Rinse

    The old timing checker passed both plans, and measured them as follows.

    Soak (s)  Shortest  Longest  Old  New
    1 Etch         200      200  200  200  uses 1 of 2 tanks
    2 Rinse         60       60   60   60  crosses into the next cycle

                                Old    New
    Cycle (s)                   306    232
    Arm moving (s)               46     56
    Most batches in the line      1      2
    Batches per hour          11.76  15.52

    The cycle is 74 s shorter, and gives 1.32 times the output.

    """
}

test "an extra tank where another bath stands is reported" {
  source =
    line_of([bath("Etch", 700, "[1900]", 280, 330), bath("Rinse", 1900, none, 60, 120)], 2600)
  expect run_on(source) == 2 and Stdout.out == ""
  expect Log.lines == [`one-arm: line.json: a bath shares its position, 1900 mm`]
}

test "an extra tank that's listed twice is reported" {
  source = line_of([bath("Etch", 700, "[1300, 1300]", 280, 330)], 2000)
  expect run_on(source) == 2 and Stdout.out == ""
  expect Log.lines == [`one-arm: line.json: a bath shares its position, 1300 mm`]
}

test "a fourth extra tank is reported" {
  source = line_of([bath("Etch", 700, "[1300, 1900, 2500, 3100]", 280, 330)], 3800)
  expect run_on(source) == 2 and Stdout.out == ""
  expect Log.lines
    == [`one-arm: line.json: "baths[0].extra_tanks_mm": can list at most three tanks`]
}

test "the examples keep the paces that their owner needs" {
  (source, pace) = each((copy example, "360"), (copy twins, "250"))
  expect run_on(source, pace: pace) == 0
  expect Stdout.out.starts_with("The cycle repeats every {pace} s, as asked.\n")
}

test "a pace that no order can keep is ruled out" {
  pace = each("1", "308")
  expect run_on(example, pace: pace) == 4 and Stdout.out == ""
  expect Log.lines
    == ["one-arm: a pace of {pace} s is ruled out: no order of the moves can keep it"]
}

test "a search for a pace that's cut short names --effort" {
  roomy = samples.row_of(List.filled(200, (Amount(40), Amount(900))))
  expect run_on(json.encode(roomy), pace: "2000", effort: "1") == 4 and Stdout.out == ""
  expect Log.lines == [
    "one-arm: the search for a pace of 2000 s was cut short, so a higher --effort may find a cycle",
  ]
}

test "a pace that's slower than the old cycle isn't offered, and isn't called ruled out" {
  pace = each("1545", "2147483647")
  expect run_on(example, pace: pace) == 4 and Stdout.out == ""
  expect Log.lines == [
    "one-arm: no cycle is offered at a pace of {pace} s, as it would be longer than the old one (1544 s)",
  ]
}

test "a --pace that isn't whole seconds in range is refused" {
  pace = each("0", "-360", "2147483648", "99999999999999999999", "360.5", "360s", "fast", "")
  expect run_on(example, pace: pace) == 2 and Stdout.out == ""
  expect Log.lines.size == 1 and Log.lines[0].starts_with("one-arm: --pace ")
}

test "a pace may need every soak at its longest" {
  source = line_of([bath("Etch", 700, none, 60, 70), bath("Rinse", 1300, none, 50, 60)], 2000)
  expect run_on(source, pace: "138") == 0
  expect Stdout.out == """
    The cycle repeats every 138 s, as asked.

    Start (s)  End (s)  From     To
            0       12  load     1 Etch
           16       28  2 Rinse  unload
           82       94  1 Etch   2 Rinse

    The old timing checker passed both plans, and measured them as follows.

    Soak (s)  Shortest  Longest  Old  New
    1 Etch          60       70   60   70
    2 Rinse         50       60   50   60  crosses into the next cycle

                                Old    New
    Cycle (s)                   153    138
    Arm moving (s)               43     50
    Most batches in the line      1      2
    Batches per hour          23.53  26.09

    The cycle is 15 s shorter, and gives 1.11 times the output.

    """
}

test "a pace may need every soak at its shortest" {
  source = line_of(
    [
      bath("Etch", 700, none, 60, 70),
      bath("Rinse", 1300, none, 90, 100),
      bath("Final rinse", 1900, none, 40, 40),
    ],
    2600,
  )
  expect run_on(source, pace: "193") == 0
  expect Stdout.out == """
    The cycle repeats every 193 s, as asked.

    Start (s)  End (s)  From           To
            0       12  load           1 Etch
           33       45  3 Final rinse  unload
           72       84  1 Etch         2 Rinse
          174      186  2 Rinse        3 Final rinse

    The old timing checker passed both plans, and measured them as follows.

    Soak (s)       Shortest  Longest  Old  New
    1 Etch               60       70   60   60
    2 Rinse              90      100   90   90
    3 Final rinse        40       40   40   40  crosses into the next cycle

                                Old    New
    Cycle (s)                   247    193
    Arm moving (s)               57     67
    Most batches in the line      1      2
    Batches per hour          14.57  18.65

    The cycle is 54 s shorter, and gives 1.28 times the output.

    """
}

test "a pace between two that can be kept may be ruled out" {
  source = line_of(
    [
      bath("Etch", 700, none, 60, 70),
      bath("Rinse", 1300, none, 90, 100),
      bath("Final rinse", 1900, none, 40, 40),
    ],
    2600,
  )
  expect run_on(source, pace: "170") == 4 and Stdout.out == ""
  expect Log.lines == ["one-arm: a pace of 170 s is ruled out: no order of the moves can keep it"]
}

test "a pace that's too quick is ruled out" {
  source = line_of([bath("Etch", 700, none, 60, 70), bath("Rinse", 1300, none, 50, 60)], 2000)
  expect run_on(source, pace: "88") == 4 and Stdout.out == ""
  expect Log.lines == ["one-arm: a pace of 88 s is ruled out: no order of the moves can keep it"]
}

test "a pace may need a twin tank" {
  source =
    line_of([bath("Etch", 700, "[1300]", 120, 160), bath("Rinse", 1900, none, 90, 100)], 2600)
  expect run_on(source, pace: "141") == 0
  expect Stdout.out == """
    The cycle repeats every 141 s, as asked.
    Tanks are used in turn, so the moves below cover 2 cycles (282 s).

    Start (s)  End (s)  From     To
            0       12  load     1a Etch
           17       29  1b Etch  2 Rinse
          120      132  2 Rinse  unload
          141      154  load     1b Etch
          158      171  1a Etch  2 Rinse
          261      273  2 Rinse  unload

    The old timing checker passed both plans, and measured them as follows.

    Soak (s)  Shortest  Longest  Old      New
    1 Etch         120      160  120  145-146  uses 2 of 2 tanks
    2 Rinse         90      100   90    90-91

                                Old    New
    Cycle (s)                   256    141
    Arm moving (s)               46     50
    Most batches in the line      1      2
    Batches per hour          14.06  25.53

    The cycle is 115 s shorter, and gives 1.82 times the output.

    """
}

test "a twin tank isn't used if the pace can be kept without it" {
  source = line_of([bath("Etch", 700, none, 60, 60), bath("Rinse", 1300, "[1900]", 120, 240)], 2600)
  expect run_on(source, pace: "152") == 0
  expect Stdout.out == """
    The cycle repeats every 152 s, as asked.

    Start (s)  End (s)  From      To
            0       12  load      1 Etch
           52       65  2a Rinse  unload
           72       84  1 Etch    2a Rinse

    The old timing checker passed both plans, and measured them as follows.

    Soak (s)  Shortest  Longest  Old  New
    1 Etch          60       60   60   60
    2 Rinse        120      240  120  120  uses 1 of 2 tanks

                                Old    New
    Cycle (s)                   226    152
    Arm moving (s)               46     53
    Most batches in the line      1      2
    Batches per hour          15.93  23.68

    The cycle is 74 s shorter, and gives 1.49 times the output.

    """
}

test "a pace that's slower than the old cycle is refused, though waiting would keep it" {
  source = line_of([bath("Etch", 700, none, 60, 70), bath("Rinse", 1300, none, 90, 200)], 2000)
  expect run_on(source, pace: "360") == 4 and Stdout.out == ""
  expect Log.lines == [
    "one-arm: no cycle is offered at a pace of 360 s, as it would be longer than the old one (193 s)",
  ]
}

// Listed the other way round, these tanks give a cycle of 159 s.
fn far_tank_first() -> List<u8> { line_of([bath("Etch", 700, "[9000, 1300]", 285, 290)], 2000) }

test "a cycle is only called the shortest with the tanks taken as listed" {
  expect run_on(far_tank_first()) == 0
  expect Stdout.out == """
    The cycle repeats every 317 s. No order of these moves gives a shorter one, with the tanks taken as listed.

    Start (s)  End (s)  From     To
            0       12  load     1a Etch
          297      310  1a Etch  unload

    The old timing checker passed both plans, and measured them as follows.

    Soak (s)  Shortest  Longest  Old  New
    1 Etch         285      290  285  285  uses 1 of 3 tanks

                                Old    New
    Cycle (s)                   317    317
    Arm moving (s)               32     32
    Most batches in the line      1      1
    Batches per hour          11.36  11.36

    The search found nothing shorter than the old cycle, so output is the same.

    """
}

test "a pace is only ruled out with the tanks taken as listed" {
  expect run_on(far_tank_first(), pace: "160") == 4 and Stdout.out == ""
  expect Log.lines == [
    "one-arm: a pace of 160 s is ruled out: no order of the moves can keep it, with the tanks taken as listed",
  ]
}

test "an empty list of extra tanks leaves the verdict as it is" {
  expect run_on(line_of([bath("Etch", 700, "[]", 285, 290)], 2000)) == 0
  expect Stdout.out == """
    The cycle repeats every 317 s. No order of these moves gives a shorter one.

    Start (s)  End (s)  From    To
            0       12  load    1 Etch
          297      310  1 Etch  unload

    The old timing checker passed both plans, and measured them as follows.

    Soak (s)  Shortest  Longest  Old  New
    1 Etch         285      290  285  285

                                Old    New
    Cycle (s)                   317    317
    Arm moving (s)               32     32
    Most batches in the line      1      1
    Batches per hour          11.36  11.36

    The search found nothing shorter than the old cycle, so output is the same.

    """
}

test "a pace that's ruled out names the list of tanks, on just the lines that have one" (
  any_layout: Layout,
) {
  _ = Comparison.run(any_layout, 100_000, 1) catch MissedPace(missed) {
    has_choice = any_layout.baths.any(bath => bath.extra_tanks_mm.size > 0)
    ending = if has_choice { "keep it, with the tanks taken as listed" } else { "keep it" }
    expect missed.reason is :ruled_out and explain(missed).unquoted().ends_with(ending)
    return
  }

  panic("no arm can keep a pace of 1 s")
}

// Dip's timing needs one tank, but its twin makes every trip from Etch equally long.
fn etch_and_dip() -> List<u8> {
  line_of([bath("Etch", 700, "[1300]", 200, 220), bath("Dip", 1900, "[2500]", 30, 30)], 3200)
}

test "a spare tank may halve the cycle" {
  expect run_on(etch_and_dip()) == 0
  expect Stdout.out == """
    The cycle repeats every 117 s. No order of these moves gives a shorter one, with the tanks taken as listed.
    Tanks are used in turn, so the moves below cover 2 cycles (234 s).

    Start (s)  End (s)  From     To
            0       12  load     1a Etch
           22       35  2a Dip   unload
           96      109  1b Etch  2b Dip
          117      130  load     1b Etch
          139      151  2b Dip   unload
          213      226  1a Etch  2a Dip

    The old timing checker passed both plans, and measured them as follows.

    Soak (s)  Shortest  Longest  Old      New
    1 Etch         200      220  200  200-201  uses 2 of 2 tanks
    2 Dip           30       30   30       30  uses 2 of 2 tanks

                                Old    New
    Cycle (s)                   278    117
    Arm moving (s)               48     58
    Most batches in the line      1      3
    Batches per hour          12.95  30.77

    The cycle is 161 s shorter, and gives 2.38 times the output.

    """
}

test "a pace may need a spare tank" {
  expect run_on(etch_and_dip(), pace: "150") == 0
  expect Stdout.out.starts_with("The cycle repeats every 150 s, as asked.\n")
  expect Stdout.out.utf8_lossy().count("uses 2 of 2 tanks") == 2
}

test "a paced report counts a spare tank as used" {
  expect run_on(etch_and_dip(), pace: "215") == 0
  expect Stdout.out == """
    The cycle repeats every 215 s, as asked.
    Tanks are used in turn, so the moves below cover 2 cycles (430 s).

    Start (s)  End (s)  From     To
            0       12  load     1a Etch
           17       30  1b Etch  2b Dip
           60       72  2b Dip   unload
          215      228  load     1b Etch
          232      245  1a Etch  2a Dip
          275      288  2a Dip   unload

    The old timing checker passed both plans, and measured them as follows.

    Soak (s)  Shortest  Longest  Old      New
    1 Etch         200      220  200  219-220  uses 2 of 2 tanks
    2 Dip           30       30   30       30  uses 2 of 2 tanks

                                Old    New
    Cycle (s)                   278    215
    Arm moving (s)               48     52
    Most batches in the line      1      2
    Batches per hour          12.95  16.74

    The cycle is 63 s shorter, and gives 1.29 times the output.

    """
}

test "the first bath may have a spare tank" {
  source =
    line_of([bath("Dip", 700, "[1300]", 30, 60), bath("Rinse", 1900, "[2500]", 60, 90)], 3200)
  expect run_on(source) == 0
  expect Stdout.out == """
    The cycle repeats every 64 s. No order of these moves gives a shorter one, with the tanks taken as listed.
    Tanks are used in turn, so the moves below cover 2 cycles (128 s).

    Start (s)  End (s)  From      To
            0       12  load      1a Dip
           18       31  2a Rinse  unload
           43       56  1a Dip    2a Rinse
           64       77  load      1b Dip
           82       94  2b Rinse  unload
          107      120  1b Dip    2b Rinse

    The old timing checker passed both plans, and measured them as follows.

    Soak (s)  Shortest  Longest  Old    New
    1 Dip           30       60   30  30-31  uses 2 of 2 tanks
    2 Rinse         60       90   60     90  uses 2 of 2 tanks

                                Old    New
    Cycle (s)                   138     64
    Arm moving (s)               48     58
    Most batches in the line      1      3
    Batches per hour          26.09  56.25

    The cycle is 74 s shorter, and gives 2.16 times the output.

    """
}

test "a spare tank that gives no shorter cycle isn't used" {
  source = line_of(
    [bath("Strip", 700, "[1300, 1900]", 300, 305), bath("Rinse", 2500, "[3100, 3700]", 120, 130)],
    4400,
  )
  expect run_on(source) == 0
  expect Stdout.out == """
    The cycle repeats every 121 s. No order of these moves gives a shorter one, with the tanks taken as listed.
    Tanks are used in turn, so the moves below cover 6 cycles (726 s).

    Start (s)  End (s)  From      To
            0       12  load      1a Strip
           73       86  1b Strip  2a Rinse
           93      106  2b Rinse  unload
          121      134  load      1b Strip
          194      207  1c Strip  2b Rinse
          214      229  2a Rinse  unload
          242      257  load      1c Strip
          315      330  1a Strip  2a Rinse
          335      348  2b Rinse  unload
          363      375  load      1a Strip
          436      451  1b Strip  2b Rinse
          456      471  2a Rinse  unload
          484      497  load      1b Strip
          557      569  1c Strip  2a Rinse
          577      590  2b Rinse  unload
          605      620  load      1c Strip
          678      694  1a Strip  2b Rinse
          698      713  2a Rinse  unload

    The old timing checker passed both plans, and measured them as follows.

    Soak (s)  Shortest  Longest  Old      New
    1 Strip        300      305  300  300-303  uses 3 of 3 tanks
    2 Rinse        120      130  120  125-129  uses 2 of 3 tanks

                               Old    New
    Cycle (s)                  475    121
    Arm moving (s)              55     63
    Most batches in the line     1      4
    Batches per hour          7.58  29.75

    The cycle is 354 s shorter, and gives 3.93 times the output.

    """
}

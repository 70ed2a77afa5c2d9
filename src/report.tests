import ./layout { Layout, TankCount }
import ./old_module { OldModule }
import ./plan { Plan }
import ./samples { example, passes_old_checker, plan_of, random_layout, row_of, using, with_tanks }
import ./tank_use { TankUse }

fn report_on(layout: Layout, budget: Int = 100_000) -> Text { text(Comparison.run(layout, budget)) }

// Reads the cycle back from a report, as the person who programs the arm would.
fn printed_plan(report: Str) -> Plan? {
  sections = report.split_text("\n\n").list()
  period = try (try sections[0].words().get(4)).to_int()
  var moves = List<(Size, Int)>(), first_tanks = Map<Int, Int>()
  for row in sections[1].lines()[1..] {
    [start_text, _, from, ..] = row.words().list() else return none
    station = if from == "load" { 0 } else { try from.trim_chars(letters).to_int() }
    start = try start_text.to_int()
    if start < period {
      moves.push((Size(station), start))
      first_tanks[station] = tank_letters.find_where(letter => from == "{station}{letter}") else 0
    }
  }

  var uses = List<TankUse>()
  for index, row in sections[3].lines()[1..] {
    words = row.words().list()
    tanks = TankCount(if row.ends_with(" tanks") { try words[words.size - 4].to_int() } else { 1 })

    // The tank that a bath is first emptied from tells how long a batch stays, and so its spare
    // tanks.
    uses.push(try List.filled_by(tanks, spares => using(tanks, spares)).first_where(use => {
      plan_of(period, moves, uses + [use]).moves.any(move => {
        move.route.station == index + 1
          and first_tanks.get(index + 1) == (-move.route.lag).floor_mod(tanks)
      })
    }))
  }

  plan_of(period, moves, uses)
}

const letters = ascii_set("abcd")

test "the cycle as it's printed passes the old checker" (any_layout: Layout) {
  expect printed_plan(report_on(any_layout)) is some(printed)
    and passes_old_checker(any_layout, printed)
}

test "the cycle as it's printed is the one that was checked" (any_layout: Layout) {
  compared = Comparison.run(any_layout, 100_000)
  expect printed_plan(text(compared)) == compared.new_trial.cycle.plan
}

test "a printed cycle with a spare tank is the one that was checked" {
  // Only twin tanks make every trip from bath 1 to bath 2 equally long.
  compared = Comparison.run(with_tanks(row_of([(200, 220), (30, 30)]), [[4000], [5000]]), 100_000)
  plan = compared.new_trial.cycle.plan
  expect plan.period > 50 and plan.moves.count(move => move.route.to_tanks == 2) == 2
  expect printed_plan(text(compared)) == plan
}

test "the soaks that are printed follow from the moves that are printed" {
  layout = random_layout(each(0..30), 5)
  report = report_on(layout)
  plan = printed_plan(report) else panic("the report has a cycle")
  starts = plan.moves.sorted_by(move => move.route.station).map(move => move.start)
  carry = OldModule.arm_times(layout).carry
  rows = (report.cut_text("Soak (s)").1 else panic("the report has soaks")).lines()[1..]
  for index, bath in layout.baths {
    soak = starts[index + 1] - (starts[index] + carry[index])
    new = if soak < 0 { "{soak + plan.period} crosses into the next cycle" } else { "{soak}" }
    expect rows[index].words().list().join(" ")
      == "{index + 1} {bath.shortest_s} {bath.longest_s} {bath.shortest_s} {new}"
  }
}

test "the report says so when nothing beats the old cycle" {
  report = report_on(row_of([(3, 4), (3, 4)]))
  expect report.starts_with(
    "The cycle repeats every 22 s. No order of these moves gives a shorter one.\n"
  )
  expect report.ends_with(
    "The search found nothing shorter than the old cycle, so output is the same.\n"
  )
  expect not report.contains("crosses")
}

test "a paced report doesn't say whether a shorter cycle exists" {
  layout = row_of([(10, 20), (30, 40)])
  (pace, last_line) = each(
    (41, "The cycle is 15 s shorter, and gives 1.37 times the output."),
    (56, "The cycle is as long as the old one, so output is the same."),
  )

  lines = text(Comparison.run(layout, 100_000, pace)).lines().map(line => "{line}")
  expect lines[0] == "The cycle repeats every {pace} s, as asked." and lines.last() == last_line
}

test "a cycle that's only a second shorter is reported" {
  expect report_on(row_of([(2, 40), (3, 40)]))
    .ends_with("The cycle is 1 s shorter, and gives 1.05 times the output.\n")
}

test "the report says so when the search was cut short" {
  expect report_on(layout.parse(example), 10).lines()[0]
    == "The cycle repeats every 1544 s. The search was cut short, so a higher --effort may find a shorter one."
}

test "a bath's name can't add a line or a terminal code" {
  report = report_on(layout.parse(example.replace("HF dip", `HF\n\u001b[2J`)))
  expect report.contains("5 HF\u{fffd}\u{fffd}[2J") and not report.has(0x1b)
}

test "the moves are listed with their tanks, until every tank's turn has come round" {
  layout = with_tanks(row_of([(0, 999), (0, 999)]), [[4000, 5000], [6000]])
  plan = plan_of(50, [(0, 0), (1, 20), (2, 35)], [using(2), using(1)])
  cycle = Cycle.checked(Frozen.of(Line.timed(layout)), plan) else panic("the plan is safe")
  expect turns_note(plan) == "Tanks are used in turn, so the moves below cover 2 cycles (100 s).\n"
  expect move_rows(cycle)[1..].map(row => row.join(", ")) == [
    "0, 4, load, 1a bath 1",
    "20, 25, 1b bath 1, 2a bath 2",
    "35, 39, 2a bath 2, unload",
    "50, 57, load, 1b bath 1",
    "70, 74, 1a bath 1, 2a bath 2",
    "85, 89, 2a bath 2, unload",
  ]

  trial = Trial { cycle, measured: OldModule.check(layout, plan) }
  expect soaks_table(trial, trial).lines()[1..] == [
    "1 bath 1         0      999  63-66  63-66  uses 2 of 3 tanks",
    "2 bath 2         0      999  10-11  10-11  uses 1 of 2 tanks",
  ]
}

test "the cycles that are listed are the least common multiple of the tanks in use" {
  (first, second): (TankCount, TankCount) = (each(1, 2, 3, 4), each(1, 2, 3, 4))
  expect plan_of(50, [(0, 0), (1, 20), (2, 35)], [using(first), using(second)]).pattern_cycles()
    == first * second / first.gcd(second)
}

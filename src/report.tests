import ./layout { Layout }
import ./old_module { OldModule }
import ./plan { Plan }
import ./samples { example, passes_old_checker, plan_of, random_layout, row_of }

fn report_on(layout: Layout, budget: Int = 100_000) -> Text { text(Comparison.run(layout, budget)) }

// Reads the cycle back from a report, as the person who programs the arm would.
fn printed_plan(report: Str) -> Plan? {
  lines = report.lines()
  period = try (try lines[0].words().get(4)).to_int()
  var moves = List<(Size, Int)>()
  for row in lines[3..] {
    [start, _, from, ..] = row.words().list() else break
    station = if from == "load" { 0 } else { try from.to_int() }
    moves.push((Size(station), try start.to_int()))
  }

  plan_of(period, moves)
}

test "the cycle as it's printed passes the old checker" (any_layout: Layout) {
  expect printed_plan(report_on(any_layout)) is some(printed)
    and passes_old_checker(any_layout, printed)
}

test "the cycle as it's printed is the one that was checked" (any_layout: Layout) {
  compared = Comparison.run(any_layout, 100_000)
  expect printed_plan(text(compared)) == compared.new_trial.cycle.plan
}

test "the soaks that are printed follow from the moves that are printed" {
  layout = random_layout(each(0..30), 5)
  report = report_on(layout)
  plan = printed_plan(report) else panic("the report has a cycle")
  starts = plan.moves.sorted_by(move => move.route.station).map(move => move.start)
  carry = OldModule.arm_times(layout).carry
  rows = (report.cut_text("Soak (s)").1 else panic("the report has soaks")).lines()[1..]
  for fill, bath in layout.baths {
    soak = starts[fill + 1] - (starts[fill] + carry[fill])
    new = if soak < 0 { "{soak + plan.period} crosses into the next cycle" } else { "{soak}" }
    expect rows[fill].words().list().join(" ")
      == "{fill + 1} {bath.shortest_s} {bath.longest_s} {bath.shortest_s} {new}"
  }
}

test "it says so when nothing beats the old cycle" {
  report = report_on(row_of([(3, 4), (3, 4)]))
  expect report.starts_with(
    "The cycle repeats every 22 s. No order of these moves gives a shorter one.\n"
  )
  expect report.ends_with(
    "The search found nothing shorter than the old cycle, so output is the same.\n"
  )
  expect not report.contains("crosses")
}

test "a gain of one second is reported" {
  expect report_on(row_of([(2, 40), (3, 40)]))
    .ends_with("The cycle is 1 s shorter, and gives 1.05 times the output.\n")
}

test "it says so when the search was cut short" {
  expect report_on(layout.parse(example), 10).lines()[0]
    == "The cycle repeats every 1544 s. The search was cut short, so a higher --effort may find a shorter one."
}

test "a bath's name can't add a line or a terminal code" {
  report = report_on(layout.parse(example.replace("HF dip", `HF\n\u001b[2J`)))
  expect report.contains("5 HF\u{fffd}\u{fffd}[2J") and not report.has(0x1b)
}

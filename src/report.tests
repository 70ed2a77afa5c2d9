import ./layout { Layout }
import ./plan { Move, Plan }
import ./samples { example, passes_old_checker, row_of }

fn report_on(layout: Layout, budget: Int = 100_000) -> Text { text(Comparison.run(layout, budget)) }

// Reads the cycle back from a report, as the person who programs the arm would.
fn printed_plan(report: Str) -> Plan? {
  lines = report.lines()
  period = try (try lines[0].words().get(4)).to_int()
  var moves = List<Move>()
  for row in lines[3..] {
    [start, _, from, ..] = row.words().list() else break
    station = if from == "load" { 0 } else { try from.to_int() }
    moves.push(Move { station: Size(station), start: try start.to_int() })
  }

  Plan { period, moves }
}

test "the cycle as it's printed passes the old checker" (any_layout: Layout) {
  expect printed_plan(report_on(any_layout)) is some(printed)
    and passes_old_checker(any_layout, printed)
}

test "it says so when nothing beats the old cycle" {
  report = report_on(row_of([(3, 4), (3, 4)]))
  expect report.starts_with(
    "The cycle repeats every 22 s. No order of these moves gives a shorter one.\n"
  )
  expect report.ends_with(
    "The search found nothing shorter than the old cycle, so output is the same.\n"
  )
  expect not report.contains("crosses")
}

test "it says so when the search was cut short" {
  expect report_on(layout.parse(example), 10).lines()[0]
    == "The cycle repeats every 1544 s. The search was cut short, so a higher --effort may find a shorter one."
}

test "a bath's name can't add a line or a terminal code" {
  report = report_on(layout.parse(example.replace("HF dip", `HF\n\u001b[2J`)))
  expect report.contains("5 HF\u{fffd}\u{fffd}[2J") and not report.has(0x1b)
}

// Writes the new cycle, and sets it beside the old one.
import unicode
import ./comparison { Comparison, Trial }
import ./cycle { Cycle }
import ./line { Line }
import ./old_module { Soaks }
import ./plan { Move, Plan, tank_in_turn }
import ./safety

pub fn text(compared: Comparison) -> Text {
  // The cycle that's given is the new one.
  spec moves = unicode.format_table(move_rows(compared.new_trial.cycle), [:right, :right])
  claim result.starts_with("{headline(compared)}\n{moves}")

  sections = [
    headline(compared),
    moves_table(compared.new_trial.cycle),
    "The old timing checker passed both plans, and measured them as follows.\n",
    soaks_table(compared.old_trial, compared.new_trial),
    output_table(compared.old_trial, compared.new_trial),
    conclusion(compared),
  ]

  sections.join("\n")
}

fn headline(compared: Comparison) -> Text {
  spec opening = "The cycle repeats every {compared.new_trial.cycle.plan.period} s"
  claim if compared.verdict is :as_asked {
    result.starts_with(opening + ", as asked.\n")
  } else {
    result.starts_with(opening + ". ")
  }

  claim if compared.verdict is :cut_short {
    result.starts_with(opening + ". The search was cut short")
  }

  // Listing a bath's tanks in another order may give a shorter cycle.
  spec has_choice = any bath in compared.new_trial.cycle.line.layout.baths {
    bath.extra_tanks_mm.size > 0
  }

  spec verdict = opening + ". No order of these moves gives a shorter one"
  claim if compared.verdict is :shortest {
    result.starts_with(
      verdict + if has_choice { ", with the tanks taken as listed.\n" } else { ".\n" }
    )
  }

  has_extra_tanks = compared.new_trial.cycle.line.layout.has_extra_tanks()
  ending = match compared.verdict {
    :shortest if has_extra_tanks =>
      ". No order of these moves gives a shorter one, with the tanks taken as listed."
    :shortest => ". No order of these moves gives a shorter one."
    :cut_short => ". The search was cut short, so a higher --effort may find a shorter one."
    :as_asked => ", as asked."
  }

  plan = compared.new_trial.cycle.plan
  "The cycle repeats every {plan.period} s{ending}\n{turns_note(plan)}"
}

fn turns_note(plan: Plan) -> Text {
  cycles = plan.pattern_cycles()
  if cycles == 1 { return "" }
  "Tanks are used in turn, so the moves below cover {cycles} cycles ({cycles * plan.period} s).\n"
}

// Baths are numbered, since two may have the same name.
fn station_name(line: Line, station: Size) -> Text {
  if station == 0 { return "load" }
  if station == line.move_count() { return "unload" }
  "{station} {line.bath(station).name}"
}

const tank_letters = ["a", "b", "c", "d"]

// Only a bath that has extra tanks shows a letter.
fn tank_name(line: Line, station: Size, tank: Int) -> Text {
  if line.layout.tank_count(station) == 1 { return station_name(line, station) }
  "{station}{tank_letters[tank]} {line.bath(station).name}"
}

fn moves_table(cycle: Cycle) -> Text { unicode.format_table(move_rows(cycle), [:right, :right]) }

fn move_rows(cycle: Cycle) -> List<List<Text>> {
  // Below the heading, each move has a row in each cycle of the pattern.
  claim result.size == 1 + cycle.plan.pattern_cycles() * cycle.plan.moves.size
  claim every round in 0..cycle.plan.pattern_cycles() {
    every place, move in cycle.plan.moves {
      result[1 + round * cycle.plan.moves.size + place] == move_row(cycle, move, round)
    }
  }

  var rows: List<List<Text>> = [["Start (s)", "End (s)", "From", "To"]]
  for round in 0..cycle.plan.pattern_cycles() {
    for move in cycle.plan.moves { rows.push(move_row(cycle, move, round)) }
  }

  rows
}

fn move_row(cycle: Cycle, move: Move, round: Int) -> List<Text> {
  // It has the times and tanks that safety.stet's claims are about.
  claim result.size == 4
    and result[0] == "{safety.lifted_at(cycle, move, round)}"
    and result[1] == "{safety.lowered_at(cycle, move, round)}"
    and result[2] == tank_name(cycle.line, move.route.station, safety.from_tank(move, round))
    and result[3] == tank_name(cycle.line, move.route.station + 1, safety.to_tank(move, round))

  route = move.route
  (start, batch) = (round * cycle.plan.period + move.start, round - route.lag)
  [
    "{start}",
    "{start + cycle.line.carry(route, batch)}",
    tank_name(cycle.line, route.station, tank_in_turn(batch, route.from_tanks)),
    tank_name(cycle.line, route.station + 1, tank_in_turn(batch, route.to_tanks)),
  ]
}

fn is_emptied_before_filled(cycle: Cycle, station: Size) -> Bool {
  first = cycle.plan.moves.first_where(
    move => move.route.station == station or move.route.station + 1 == station
  )
  first?.route.station == station
}

fn tanks_in_use(cycle: Cycle, station: Size) -> Int {
  drain = cycle.plan.moves.first_where(move => move.route.station == station)
    else panic("a cycle empties every bath")

  drain.route.from_tanks
}

fn soaks_text(soaks: Soaks) -> Text {
  if soaks.least == soaks.most { "{soaks.least}" } else { "{soaks.least}-{soaks.most}" }
}

fn soaks_table(old_trial: Trial, new_trial: Trial) -> Text {
  cycle = new_trial.cycle
  var rows: List<List<Text>> = [["Soak (s)", "Shortest", "Longest", "Old", "New"]]
  for index, bath in cycle.line.layout.baths {
    var row: List<Text> = [
      station_name(cycle.line, index + 1),
      "{bath.shortest_s}",
      "{bath.longest_s}",
      soaks_text(old_trial.measured.soaks[index]),
      soaks_text(new_trial.measured.soaks[index]),
    ]

    if not bath.extra_tanks_mm.is_empty() {
      tank_count = cycle.line.layout.tank_count(index + 1)
      row.push("uses {tanks_in_use(cycle, index + 1)} of {tank_count} tanks")
    } else if is_emptied_before_filled(cycle, index + 1) {
      row.push("crosses into the next cycle")
    }

    rows.push(row)
  }

  unicode.format_table(rows, [:left, :right, :right, :right, :right])
}

fn batches_per_hour(trial: Trial) -> F64 {
  3600.0 * F64(trial.measured.finished) / F64(trial.cycle.plan.period)
}

fn output_table(old_trial: Trial, new_trial: Trial) -> Text {
  rows: List<List<Text>> = [
    ["", "Old", "New"],
    ["Cycle (s)", "{old_trial.cycle.plan.period}", "{new_trial.cycle.plan.period}"],
    ["Arm moving (s)", "{old_trial.measured.arm_busy}", "{new_trial.measured.arm_busy}"],
    [
      "Most batches in the line",
      "{old_trial.measured.most_batches}",
      "{new_trial.measured.most_batches}",
    ],
    [
      "Batches per hour",
      batches_per_hour(old_trial).to_fixed(2),
      batches_per_hour(new_trial).to_fixed(2),
    ],
  ]

  unicode.format_table(rows, [:left, :right, :right])
}

fn conclusion(compared: Comparison) -> Text {
  (old_trial, new_trial) = (compared.old_trial, compared.new_trial)
  saved = old_trial.cycle.plan.period - new_trial.cycle.plan.period
  if saved == 0 {
    // A paced search doesn't look for a shorter cycle.
    if compared.verdict is :as_asked {
      return "The cycle is as long as the old one, so output is the same.\n"
    }

    return "The search found nothing shorter than the old cycle, so output is the same.\n"
  }

  ratio = batches_per_hour(new_trial) / batches_per_hour(old_trial)
  "The cycle is {saved} s shorter, and gives {ratio.to_fixed(2)} times the output.\n"
}

// Lemmas for the proof that line.stet needn't look at more than a few batches.
part of line

proof fn turns_repeat(batch: Int, ahead: Int, in_use: TankCount, count: Int) {
  require 1 <= count <= longest_pattern, count % in_use == 0

  claim (batch + ahead).floor_mod(in_use) == (batch.floor_mod(count) + ahead).floor_mod(in_use)
}

proof fn reach_repeats(
  line: Line,
  first: Route,
  second: Route,
  ahead: Int,
  batch: Int,
  count: Int,
) {
  require 1 <= count <= longest_pattern
  require count % first.from_tanks == 0, count % first.to_tanks == 0, count % second.from_tanks == 0

  spec early = batch.floor_mod(count)
  claim 0 <= early < count
  claim line.carrying(first, batch) == line.carrying(first, early)
  claim line.reaching(first, batch, second, batch + ahead)
    == line.reaching(first, early, second, early + ahead)

  turns_repeat(batch, 0, first.from_tanks, count)
  turns_repeat(batch, 0, first.to_tanks, count)
  turns_repeat(batch, ahead, second.from_tanks, count)
}

proof fn direct_is_quickest(line: Line, from: Int, via: Int, to: Int) {
  spec stops = line.times.empty.size

  require line.has_no_quicker_detour(), 0 <= from < stops, 0 <= via < stops, 0 <= to < stops

  claim line.travel(from, to) <= line.travel(from, via) + line.travel(via, to)
}

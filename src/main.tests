// Helpers that run the whole command on a fake disk. The tests that use them are in command/, with
// a file for each subject.

with main

pub fn run_with(arguments: [Text]) -> u8 {
  Env.arguments = copy arguments
  main()
}

// Runs the command on a file that holds `source`, and returns its exit code.
pub fn run_on(source: [u8], pace: Str? = none, effort: Str? = none) -> u8 {
  Fs.files["line.json"] = copy source
  var options = List<Text>()
  if pace is some(seconds) { options.extend(["--pace", seconds]) }
  if effort is some(millions) { options.extend(["--effort", millions]) }
  run_with(options + ["line.json"])
}

// The JSON for a line that has the example's arm, and loads at 0 mm.
pub fn line_of(baths: [Text], unload_mm: Int) -> List<u8> {
  arm = `{"speed_mm_per_s": 400, "acceleration_mm_per_s2": 250, "lift_s": 4, "lower_s": 4}`
  concat([
    `{"arm": `,
    arm,
    `, "load_mm": 0, "baths": [`,
    baths.join(", "),
    `], "unload_mm": `,
    "{unload_mm}}",
  ])
}

// The JSON for one of its baths. With none, the field for extra tanks is left out.
pub fn bath(
  name: Str,
  position_mm: Int,
  extra_tanks_mm: Str?,
  shortest_s: Int,
  longest_s: Int,
) -> Text {
  extras = if extra_tanks_mm is some(list) { ", \"extra_tanks_mm\": {list}" } else { "" }
  limits = "\"shortest_s\": {shortest_s}, \"longest_s\": {longest_s}"
  "\{\"name\": \"{name}\", \"position_mm\": {position_mm}{extras}, {limits}}"
}

test "a pace that's ruled out names the list of tanks, on just the lines that have one" (
  any_layout: Layout,
) {
  _ = Comparison.run(any_layout, 100_000, 1) catch MissedPace(missed) {
    has_choice = any_layout.baths.any(bath => bath.extra_tanks_mm.size > 0)
    ending = if has_choice { "keep it, with the tanks taken as listed" } else { "keep it" }
    expect missed.reason is :ruled_out and explain(missed).unquoted().ends_with(ending)
    return
  }

  panic("no arm can keep a pace of 1 s")
}

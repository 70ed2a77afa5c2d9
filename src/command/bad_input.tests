// The files and options that the command refuses, with exit code 2.
import ../main { bath, line_of, run_on, run_with }
import ../samples { example }

with main

test "a missing file is reported" {
  expect run_with(["line.json"]) == 2
  expect Log.lines == [`one-arm: "line.json": no such file or folder`]
}

test "a mistake in the file is reported with its path" {
  expect run_on(example.replace(`"longest_s": 32`, `"longest_s": 29`)) == 2
  expect Log.lines
    == [`one-arm: line.json: "baths[4]": has a shortest soak that's above its longest`]
}

test "a shortest soak that's a second above the longest is reported" {
  source = line_of([bath("Etch", 700, none, 60, 70), bath("Rinse", 1300, none, 91, 90)], 2000)
  expect run_on(source) == 2 and Stdout.out == ""
  expect Log.lines
    == [`one-arm: line.json: "baths[1]": has a shortest soak that's above its longest`]
}

test "a misspelled field is reported" {
  source = line_of([bath("Etch", 700, "[1000]", 60, 70), bath("Rinse", 1300, none, 90, 200)], 2000)
  expect run_on(source.replace("extra_tanks_mm", "extra_tank_mm")) == 2 and Stdout.out == ""
  expect Log.lines.size == 1 and Log.lines[0].contains("extra_tank_mm")
}

test "a bath that's listed twice is reported" {
  expect run_on(example.replace("3700", "2500")) == 2
  expect Log.lines == ["one-arm: line.json: a bath shares its position, 2500 mm"]
}

test "a bath where batches are unloaded is reported" {
  source = line_of([bath("Etch", 700, none, 60, 70), bath("Rinse", 2000, none, 90, 200)], 2000)
  expect run_on(source) == 2 and Stdout.out == ""
  expect Log.lines == ["one-arm: line.json: a bath shares its position, 2000 mm"]
}

test "an extra tank where another bath stands is reported" {
  source =
    line_of([bath("Etch", 700, "[1900]", 280, 330), bath("Rinse", 1900, none, 60, 120)], 2600)
  expect run_on(source) == 2 and Stdout.out == ""
  expect Log.lines == [`one-arm: line.json: a bath shares its position, 1900 mm`]
}

test "an extra tank that's listed twice is reported" {
  source = line_of([bath("Etch", 700, "[1300, 1300]", 280, 330)], 2000)
  expect run_on(source) == 2 and Stdout.out == ""
  expect Log.lines == [`one-arm: line.json: a bath shares its position, 1300 mm`]
}

test "a fourth extra tank is reported" {
  source = line_of([bath("Etch", 700, "[1300, 1900, 2500, 3100]", 280, 330)], 3800)
  expect run_on(source) == 2 and Stdout.out == ""
  expect Log.lines
    == [`one-arm: line.json: "baths[0].extra_tanks_mm": can list at most three tanks`]
}

test "an --effort that's out of range is refused" {
  expect run_on(example, effort: each("0", "1000000000001")) == 2 and Stdout.out == ""
  expect Log.lines == ["one-arm: --effort must be 1 to 1000000000000 (see --help)"]
}

test "a --pace that isn't whole seconds in range is refused" {
  pace = each("0", "-360", "2147483648", "99999999999999999999", "360.5", "360s", "fast", "")
  expect run_on(example, pace: pace) == 2 and Stdout.out == ""
  expect Log.lines.size == 1 and Log.lines[0].starts_with("one-arm: --pace ")
}

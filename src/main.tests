import system { FakeDisk, FakeEnv, FakeLog, FakeStdout }
import ./layout { Amount }
import ./old_module { OldModule }
import ./samples { example, plan_of }

with Env = FakeEnv.new(),
  Fs, Disk = FakeDisk.new(),
  Log = FakeLog.new(),
  Stdout, Console = FakeStdout.new()

fn run_on(source: [u8]) -> u8 {
  Fs.files["line.json"] = copy source
  Env.arguments = ["line.json"]
  main()
}

const example_report: [u8] = embed "../examples/rca-clean.txt"

test "the example is planned" { expect run_on(example) == 0 and Stdout.out == example_report }

test "a missing file is reported" {
  Env.arguments = ["line.json"]
  expect main() == 2
  expect Log.lines == [`one-arm: "line.json": no such file or folder`]
}

test "a mistake in the file is reported with its place" {
  expect run_on(example.replace(`"longest_s": 32`, `"longest_s": 29`)) == 2
  expect Log.lines
    == [`one-arm: line.json: "baths[4]": has a shortest soak that's above its longest`]
}

test "a bath that's listed twice is reported" {
  expect run_on(example.replace("3700", "2500")) == 2
  expect Log.lines == ["one-arm: line.json: a bath shares its position, 2500 mm"]
}

test "nothing is printed if the old checker refuses a plan" {
  OldModule.plan.answer_next(plan_of(999, [(0, 0), (1, 20)]))
  expect run_on(example) == 1 and Stdout.out == ""
  expect Log.lines
    == ["one-arm: the old checker refuses the old plan: a soak is too short at station 1"]
}

test "nothing is printed if the old checker passes the old plan and refuses the new one" {
  // The search is told that every trip takes no time, except one to the next station.
  OldModule.arm_times.answer_next(old_module.ArmTimes {
    carry: [4, 4, 4],
    empty: [[0, 2, 0, 0], [0, 0, 2, 0], [0, 0, 0, 2], [0, 0, 0, 0]],
    extra_tanks: [[], [], [], []],
  })

  expect run_on(json.encode(samples.row_of([(10, 20), (30, 40)]))) == 1 and Stdout.out == ""
  expect Log.lines
    == ["one-arm: the old checker refuses the new plan: the arm is late at station 1"]
}

test "nothing is printed if the search relied on trips that make a detour quicker" {
  row = samples.row_of([(5, 99), (5, 99), (5, 99)])
  var times = OldModule.arm_times(row)
  times.empty[2][0] = 11
  OldModule.arm_times.answer_next(times)

  expect run_on(json.encode(row)) == 1 and Stdout.out == ""
  expect Log.lines == ["one-arm: the old module's times make a detour quicker than the direct way"]
}

test "--effort limits the search" {
  roomy = samples.row_of(List.filled(16, (Amount(40), Amount(900))))
  Fs.files["line.json"] = json.encode(roomy).into_bytes()
  Env.arguments = ["--effort", "1", "line.json"]
  expect main() == 0 and Stdout.out.contains("The search was cut short")
}

test "an --effort that's out of range is refused" {
  Fs.files["line.json"] = copy example
  Env.arguments = ["--effort", each("0", "1000000000001"), "line.json"]
  expect main() == 2 and Stdout.out == ""
  expect Log.lines == ["one-arm: --effort must be 1 to 1000000000000 (see --help)"]
}

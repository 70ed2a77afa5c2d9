import ./samples { example }

fn example_with(original: Str, replacement: Str) -> Layout {
  parse(example.replace(original, replacement))
}

test "the example is read in order" {
  layout = parse(example)
  expect layout.baths.size == 8 and layout.unload_mm == 5600
  expect layout.baths[4]
    == Bath { name: "HF dip", position_mm: 3100, shortest_s: 30, longest_s: 32 }
}

test "a bath can't share its position with another station" {
  position_mm = each(0, 700, 5600)
  expect example_with("3100", "{position_mm}") fails SharedPosition { position_mm }
}

// Gives these extra tanks to the baths at 1,300 and 3,100 mm.
fn example_with_tanks(earlier: Str, later: Str) -> Layout {
  parse(
    example
      .replace("1300,", "1300, \"extra_tanks_mm\": {earlier},")
      .replace("3100,", "3100, \"extra_tanks_mm\": {later},")
  )
}

test "a bath may have up to three extra tanks, anywhere on the track" {
  baths = example_with_tanks("[1]", "[9000, 100, 3101]").baths
  expect baths[1].extra_tanks_mm == [1] and baths[4].extra_tanks_mm == [9000, 100, 3101]
  expect example_with_tanks("[]", "[]") == parse(example)
}

test "a fourth extra tank is refused, and so is a position that the old module can't take" {
  expect example_with_tanks("[]", "[1, 2, 3, 4]") fails json.Error {
    path: "baths[4].extra_tanks_mm",
    ..,
  }

  expect example_with_tanks("[]", each("[-1]", "[2147483648]")) fails json.Error {
    path: "baths[4].extra_tanks_mm[0]",
    ..,
  }
}

test "an extra tank can't share its position with any other tank, or with loading or unloading" {
  position_mm = each(0, 1, 2, 700, 3100, 4900, 5600)
  expect example_with_tanks("[1]", "[2, 3, {position_mm}]") fails SharedPosition { position_mm }
}

test "batches can be unloaded where they were loaded" {
  expect example_with("5600", "0").unload_mm == 0
}

test "a soak's limits may be equal, but not reversed" {
  expect example_with(`"shortest_s": 30`, `"shortest_s": 32`).baths[4].shortest_s == 32
  expect example_with(`"shortest_s": 30`, `"shortest_s": 33`) fails json.Error {
    path: "baths[4]",
    ..,
  }
}

test "a number that the old module can't take is refused" {
  speed = each("0", "-1", "2147483648", "0.5")
  expect example_with("400", speed) fails json.Error { path: "arm.speed_mm_per_s", .. }
}

test "a field that isn't known is refused" {
  expect example_with(`"load_mm"`, `"arms": 2, "load_mm"`) fails json.Error { .. }
}

test "a line needs a bath" {
  (before, _) = example.cut('[')
  expect parse(concat([before, `[], "unload_mm": 1 }`])) fails json.Error { path: "baths", .. }
}

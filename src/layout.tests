import ./samples { example }

fn example_with(original: Str, replacement: Str) -> Layout {
  parse(example.replace(original, replacement))
}

test "the example is read in order" {
  layout = parse(example)
  expect layout.baths.size == 8 and layout.unload_mm == 5600
  expect layout.baths[4]
    == Bath { name: "HF dip", position_mm: 3100, shortest_s: 30, longest_s: 32 }
}

test "a bath can't share its position with another station" {
  position_mm = each(0, 700, 5600)
  expect example_with("3100", "{position_mm}") fails SharedPosition { position_mm }
}

test "batches can be unloaded where they were loaded" {
  expect example_with("5600", "0").unload_mm == 0
}

test "a soak's limits may be equal, but not reversed" {
  expect example_with(`"shortest_s": 30`, `"shortest_s": 32`).baths[4].shortest_s == 32
  expect example_with(`"shortest_s": 30`, `"shortest_s": 33`) fails json.Error {
    path: "baths[4]",
    ..,
  }
}

test "a number that the old module can't take is refused" {
  speed = each("0", "-1", "2147483648", "0.5")
  expect example_with("400", speed) fails json.Error { path: "arm.speed_mm_per_s", .. }
}

test "a field that isn't known is refused" {
  expect example_with(`"load_mm"`, `"arms": 2, "load_mm"`) fails json.Error { .. }
}

test "a line needs a bath" {
  (before, _) = example.cut('[')
  expect parse(concat([before, `[], "unload_mm": 1 }`])) fails json.Error { path: "baths", .. }
}

// The command's main job, which is to find the shortest cycle.
import json
import ../layout { Amount }
import ../main { bath, line_of, run_on }
import ../samples { example }

with main

const example_report: [u8] = embed "../../examples/rca-clean.txt"

test "the example is planned" { expect run_on(example) == 0 and Stdout.out == example_report }

test "--effort limits the search" {
  roomy = samples.row_of(List.filled(16, (Amount(40), Amount(900))))
  expect run_on(json.encode(roomy), effort: "1") == 0
  expect Stdout.out.contains("The search was cut short")
}

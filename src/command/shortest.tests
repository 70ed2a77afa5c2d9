// The command's main job, which is to find the shortest cycle.
import json
import ../layout { Amount }
import ../main { bath, line_of, run_on }
import ../samples { example }

with main

const example_report: [u8] = embed "../../examples/rca-clean.txt"

test "the example is planned" { expect run_on(example) == 0 and Stdout.out == example_report }

test "baths may stand in any order on the track, and may share a name" {
  source = """
    \{
      "arm": \{ "speed_mm_per_s": 600, "acceleration_mm_per_s2": 300, "lift_s": 5, "lower_s": 3 },
      "load_mm": 0,
      "unload_mm": 4000,
      "baths": [
        \{ "name": "SC-1", "position_mm": 2400, "shortest_s": 170, "longest_s": 210 },
        \{ "name": "Rinse", "position_mm": 800, "shortest_s": 40, "longest_s": 50 },
        \{ "name": "HF dip", "position_mm": 3200, "shortest_s": 190, "longest_s": 190 },
        \{ "name": "Rinse", "position_mm": 1600, "shortest_s": 160, "longest_s": 160 }
      ]
    }
    """

  expect run_on(source) == 0
  expect Stdout.out == """
    The cycle repeats every 227 s. No order of these moves gives a shorter one.

    Start (s)  End (s)  From      To
            0       14  load      1 SC-1
           18       31  3 HF dip  4 Rinse
           41       55  2 Rinse   3 HF dip
          191      205  4 Rinse   unload
          210      223  1 SC-1    2 Rinse

    The old timing checker passed both plans, and measured them as follows.

    Soak (s)  Shortest  Longest  Old  New
    1 SC-1         170      210  170  196
    2 Rinse         40       50   40   45  crosses into the next cycle
    3 HF dip       190      190  190  190  crosses into the next cycle
    4 Rinse        160      160  160  160

                               Old    New
    Cycle (s)                  637    227
    Arm moving (s)              77     90
    Most batches in the line     1      3
    Batches per hour          5.65  15.86

    The cycle is 410 s shorter, and gives 2.81 times the output.

    """
}

test "--effort limits the search" {
  roomy = samples.row_of(List.filled(16, (Amount(40), Amount(900))))
  expect run_on(json.encode(roomy), effort: "1") == 0
  expect Stdout.out.contains("The search was cut short")
}

# Notes

## Open questions about the spec
- Should ruling out spare tanks get the whole `--effort`? It can take a thousand times the steps of
  the search without them, and the owner allows three times the time. So it gets only a share (see
  below). From about 7 baths with four tanks each, or 11 with twins, a run may then be cut short
  though the search without spare tanks finishes. A higher `--effort` gets further.

## Rules that must always hold
1. Whichever tanks a batch takes, spare or not, every soak stays within its limits, including those
   that cross from one cycle into the next.
2. No tank holds two batches.
3. The arm always has time for every trip, loaded or empty, between the tanks that it really joins.
4. The cycle is never longer than the old one, even with `--pace`.
5. No cycle is printed unless the old timing checker has passed both plans.
6. A cycle is called the shortest only if no order of the moves, with any numbers of tanks in use,
   spare ones included, gives a shorter one.
7. Extra tanks never give a longer cycle than the same line gets without them at the same `--effort`,
   even when the search is cut short.
8. A cycle that's printed for a pace repeats at exactly that pace.
9. A pace is called ruled out only if no order of the moves, with any numbers of tanks in use, spare
   ones included, keeps it.
10. A higher `--effort` never gives a longer cycle.
11. A pace, up to the old period, is kept if the cycle that the same `--effort` gives with no pace can
    be retimed to it, with its order of moves and their tanks unchanged.

## Other rules
- The C module in legacy/ stands as the real one.
- All times are whole seconds. A cycle loads one batch, and each move starts at the same second in
  every cycle.
- The arm travels at the same speed loaded or empty. Each trip is rounded up to a whole second. The
  empty arm needs only its travel time.
- The arm lowers a batch as soon as it arrives, so a batch never waits in the air.
- A soak runs from the end of lowering to the start of lifting. It may last several cycles, and may
  differ between batches.
- A soak may be exactly at either limit. For a margin, narrow the limits in the file.
- The output that's compared is what the old checker measures for each plan, and the batches that
  each finishes in an hour. "Arm moving" is the mean for one cycle, rounded up.
- A batch is always ready to load, and there's always room to unload one.
- A line may have any number of baths, and a bath up to three extra tanks, which share its limits.
- Loading and unloading may share a position, but a tank may share its position with nothing. So a
  recipe that visits one bath twice is refused.
- The tanks that a bath's timing needs are the time from a batch's lift toward the bath to its lift
  out, in cycles, rounded up. Any more that it has in use are spare.
- Where the search finishes, the cycle has the fewest spare tanks that its period allows, counted over
  the whole line.
- Batches take the tanks that are in use in turn. The batch that's loaded at 0 takes tank a in every
  bath.
- The old plan uses only the a tanks.
- A cycle begins when the arm starts to lift a batch from the loading station.
- An empty line is started with the same moves, from 0. A move out of a tank that's still empty
  carries nothing.
- The old cycle is printed if none is shorter and there's no `--pace`, or if the pace is its period.
- A line with extra tanks is searched twice, first without them and then with them, and each search
  gets the whole `--effort`. The first search's cycle is printed, unless the second ends with one
  that's strictly shorter, whichever tanks that uses. With `--pace`, the second search is only made if
  the first finds no cycle.
- The second search spends that effort on cycles with no spare tank. Then it tries spare tanks for a
  sixteenth of the effort. If the first part finished, they may instead have twice the steps that it
  took, or eight times with `--pace`, up to the whole effort.
- A retimed cycle keeps each move's tank letters, and not just each bath's number of tanks.
- If the search for a pace is cut short, each cycle that the unpaced search had as its best is
  retimed, and the first that can keep the pace is printed. So a higher `--effort` loses no pace.
- A paced report never says whether a shorter cycle exists, in its first line or in its last.
- The message for a pace that's slower than the old cycle gives that cycle's period. It neither says
  `ruled out` nor names `--effort`.
- The same line, `--effort` and `--pace` always give the same cycle, on any machine.

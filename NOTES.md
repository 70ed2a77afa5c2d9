# Notes

## Rules that must always hold
1. Whichever tanks a batch takes, spare or not, every soak stays within its limits, including those
   that cross from one cycle into the next.
2. No tank holds two batches.
3. The arm always has time for every trip, loaded or empty, between the tanks that it really joins.
4. The cycle is never longer than the old one, even with `--pace`.
5. No cycle is printed unless the old timing checker has passed both plans.
6. A cycle is called the shortest, or a pace ruled out, only if no order of the moves gives a shorter
   cycle, or keeps that pace, with any numbers of tanks in use, spare ones included.
7. Giving the search more never gives a longer cycle, even when it's cut short. That goes for a higher
   `--effort`, and for extra tanks at the same `--effort`.
8. A cycle that's printed for a pace repeats at exactly that pace.
9. A pace, up to the old period, is kept if the cycle that the same `--effort` gives with no pace can
   be retimed to it. Retiming keeps the order of the moves, and each move's tank letters.

## Other rules
### The arm and the batches
- The arm travels at the same speed loaded or empty. Each trip is rounded up to a whole second. The
  empty arm needs only its travel time.
- A soak runs from the end of lowering to the start of lifting. It may be exactly at either limit, so
  for a margin, narrow the limits in the file.
- A batch is always ready to load, and there's always room to unload one.
- Loading and unloading may share a position. A tank can't, so a recipe that visits one bath twice is
  refused.
- The tanks that a bath's timing needs are the time from a batch's lift toward the bath to its lift
  out, in cycles, rounded up.

### Which cycle is printed
- The same line, `--effort` and `--pace` always give the same cycle, on any machine.
- The old cycle is printed if none is shorter and there's no `--pace`, or if the pace is its period.
- Where the search finishes, spare tanks are as few as the period allows, counted over the whole line.
- The search with extra tanks spends its effort on cycles with no spare tank. Then it tries spare tanks
  for a sixteenth of the effort. If the first part finished, they may instead have twice the steps
  that it took, or eight times with `--pace`, up to the whole effort.
- If the search for a pace is cut short, each cycle that the unpaced search had as its best is
  retimed, and the first that can keep the pace is printed.

### The report
- A cycle begins when the arm starts to lift a batch from the loading station.
- An empty line is started with the same moves, from 0. A move out of a tank that's still empty
  carries nothing.
- The old plan that's compared uses only the a tanks.
- "Arm moving" is the mean for one cycle, rounded up.
- The message for a pace that's slower than the old cycle gives that cycle's period. It neither says
  `ruled out` nor names `--effort`.

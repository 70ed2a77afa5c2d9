# Notes

## Open questions about the spec
- **The old C module wasn't supplied.** legacy/ is written from the spec's description of it. If the
  real one turns up, it goes there, and only the glue, src/old_module.c, should have to change.
  The program does rely on two things in its times: a detour is never quicker than the direct way, and
  carrying a batch takes a lift, the same trip as with none, and a lowering. It stops with an error
  where it finds otherwise.
- **May a cycle take in more than one batch?** Here it takes in exactly one, so it makes each move
  once. A longer pattern can give much more output. Take four baths 1,000 mm apart, with fixed soaks
  of 25, 30, 30 and 10 s, and the arm of `row_of` in src/samples.tests. The shortest cycle is 121 s,
  but loading at 0 and 41 s in every 162 s gives 49% more. examples/rca-clean.json can't gain, since
  its first bath sets the period.
- **May a move start between two seconds?** Here all times are whole seconds, as in the old module.
  With finer ones, a cycle that's called the shortest could sometimes be a little shorter, such as 45.5 s
  in place of 46.
- **How long can a line be?** Here there's no limit, but the search is made for a few dozen baths.
  README.md says how it falls off. A line of tens of thousands can use up the machine's memory, where
  a limit would refuse it.
- **Does the empty arm need time to rise from a bath, or to reach into one?** Here it needs none
  beyond `lift_s` and `lower_s`, which only count with a batch. If the real arm does, its cycles will
  be too tight.
- **When does a soak begin and end?** Here it runs from the end of lowering to the start of lifting.
- **What is the "output" to compare?** Here it's both what the old checker measures for each plan,
  and the batches that each finishes in an hour.

## Rules that must always hold
1. Every soak stays within its limits, including those that cross from one cycle into the next.
2. No bath holds two batches.
3. The arm always has time to travel empty.
4. The cycle is never longer than the old one.
5. No cycle is printed unless the old timing checker has passed both plans.
6. A cycle is called the shortest only if no order of the moves gives a shorter one.

## Other rules
- The arm travels at the same speed loaded or empty. Each trip is rounded up to a whole second.
- The arm lowers a batch as soon as it arrives, so a batch never waits in the air.
- A soak may be exactly at either limit. For a margin, narrow the limits in the file.
- A batch is always ready to load, and there's always room to unload one.
- Loading and unloading may share a position, but a bath may share its position with nothing. So a
  recipe that visits one bath twice is refused.
- A cycle begins when the arm starts to lift a batch from the loading station.
- An empty line is started with the same cycle. A move out of a bath that's still empty carries
  nothing.
- If no cycle is shorter than the old one, the old one is printed.
- The same line and `--effort` always give the same cycle, on any machine.

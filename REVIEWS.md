# Reviews

## 2027-01-09, at 123afd2 (with `--pace`)
**No bug found.**

What I tried, on the built program:
- 300 random lines of 1 to 4 baths, with no pace and at every pace up to the old period (17,851
  paces), against my own brute force. The verdicts, the shortest periods and the use of extra tanks
  all agreed.
- 2,000 lines with numbers up to 2,147,483,647, 72 lines of 10 to 400 baths at up to seven paces each,
  and both examples at every pace from their shortest to their old period.
- I replayed the printed moves of all those reports from an empty line, and checked each trip, tank
  and soak, and the tables' figures.
- Odd and out-of-range paces, control characters and wide letters in names, repeated and misspelled
  fields, a file that's empty, cut short, doubled or linked, a report as input, and a closed output.

### For the owner to decide
Each of these keeps to the spec or a ticket, but could hurt a user. The lines have the arm of
README.md's example, and load at 0 mm.

1. **A pace that's slower than the old cycle is refused**, which is NOTES.md's open question. On the
   two-bath line in README.md, `--pace 360` exits with 4, since the old cycle is 193 s. The old plan
   would keep that pace safely, by waiting with the line empty. A slow feeder is the ticket's reason
   for `--pace`, and 360 s is its own figure. Should "never longer than the old one" apply to a pace?
2. **A safe pace can be `ruled out`, because a bath may not use more tanks than its timing needs.**
   Take Etch at 700 and 1,300 mm (200 to 220 s), Dip at 1,900 and 2,500 mm (exactly 30 s), and
   unloading at 3,200 mm. The program calls 232 s the shortest, and rules out 117 s and 150 s. Both
   are safe if batches alternate in both baths, with lifts 0, 213 and 256 s after loading. Dip needs
   only one tank for its timing, but its twin makes every trip from Etch equally long. Should a bath
   be allowed a spare tank, which here nearly doubles the output?
3. **The order of `extra_tanks_mm` changes what's called the shortest or ruled out.** Take one bath at
   700 mm (285 to 290 s), and unloading at 2,000 mm. With `[1300, 9000]` the cycle is 159 s. With
   `[9000, 1300]`, 317 s is called the shortest, and `--pace 160` is ruled out. Tanks are taken from
   the front of the list, as asked, but neither message hints at that.
4. **The search for a pace can miss an easy one.** Take 50 baths, with bath i (from 1) at 600i mm and
   soaking from 30 + (97i mod 370) to 100,000 s, and unloading at 30,600 mm. With no pace it gets 930 s
   in 3 s. `--pace 1209` is cut short, and so is `--pace 1023 --effort 5000`. With those limits, a pause
   after each 930 s cycle would keep either pace. At the unpaced period itself, I saw this from 18
   baths with extra tanks, and from 40 without.
5. **Ruling out a pace takes minutes on thousands of baths, whatever the `--effort`.** `--pace 360`
   took 12 s on 2,000 baths and 215 s on 5,000, though the lifts alone take far more than 360 s.
   README.md warns of it, and no real bench is that long.

## 2027-01-09, at 5749257 (a second look at the same code)
**No bug found.**

What I tried, on the released program, where the review above didn't look:
- 600 lines of 5 to 16 baths, each built around a known cycle, with up to four tanks a bath, and often
  out of order on the track. Every known pace was kept, and no "shortest" was longer than it.
- About 950 lines of 12 to 104 baths, most with extra tanks, comparing their cycles across values of
  `--effort`. I replayed over 3,000 reports from an empty line, and checked their trips, tanks, soaks
  and figures.
- Time and memory on loose lines of 20 to 200 baths. The default effort took at most 12 s, and
  `--effort 5000` at most 148 s. No run took over 440 MB, even at `--effort 30000`.
- The program through a link, with no environment, and with each standard stream closed. Input from a
  slow pipe, from oddly named files, with a byte order mark, CRLF, UTF-16, Latin-1 or deep nesting, and
  with numbers that have a point or an exponent, or would wrap at 32 or 64 bits.

### For the owner to decide
These follow the five above. Both need extra tanks and a search that's cut short, and every cycle
that was printed is safe.

The lines have the arm of README.md's example, and load at 0 mm. Bath i (from 1) has a shortest soak
of 30 + (M × i mod 370) s, and a longest of K times that. It has one twin if its shortest soak is at
least S. Each tank stands 600 mm after the one before, a twin right after its bath, and unloading last.

6. **The program can find a much shorter cycle, and print the longer one.** NOTES.md names the rule:
   the second search's cycle is dropped if it uses no extra tank.
   - With 36 baths, M = 53, K = 3 and S = 300, it prints 1,667 s, though it had found 1,120 s.
   - With 67 baths, M = 71, K = 2 and S = 380, it prints 9,819 s, though it had found 4,322 s. Even
     `--effort 5000` only gives 4,637 s.

   I saw the dropped cycles in a scratch copy without that rule. The real program confirms them, as it
   keeps `--pace 1120` and `--pace 4322`. A shorter cycle was dropped on 44 of 105 such lines of 22 to
   110 baths, at the default effort. The ticket for extra tanks asked for this ("Unless extra tanks
   give a strictly shorter cycle, print the one that the line gets without them"), but it can cost
   over half the output, and README.md says that the search stops "with the best cycle so far".
   Should the shorter cycle be printed, whichever tanks it uses?
7. **A higher `--effort` can give a longer cycle,** though the report suggests raising it. With 22
   baths, M = 97, K = 2 and S = 300, `--effort 5` gives 721 s and `--effort 10` gives 900 s. That
   happened on 40 of 300 random lines at efforts up to 50, at worst from 643 s to 4,088 s. At efforts
   from 100 to 1,000 I saw it on just one line of 85: with 24 baths, M = 71, K = 2 and S = 300,
   `--effort 250` gives 594 s, and the default 595 s. Nothing promises otherwise. Should more effort
   never do worse?

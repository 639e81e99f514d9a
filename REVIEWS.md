# Reviews

## 2027-01-07, of d8215a9
I found no wrong answer, lost value or panic. There's one bug, which is about time.

### Bug: carrying on takes up to 46 times as long as the README says
**Input.** Build the 100 million values 0, 1000, 2000 and so on, with `stet build`. Then add the next
value 3,000 times, each by `builder = sequence.into_builder()`, one `push` and
`sequence = builder.finish()`. Nothing is saved or loaded, and `stet check --copies` finds no copy in
the caller.

**Right answer.** About 8 s in all. README.md says "With evenly spread values, carrying on and finishing
take about 0.1 ms, plus 25 ns for each partition", which is 2.5 ms a round for these 97,658 partitions.

**What it did.** It took 132 s, with the right values. The time follows the sequence's bytes, and not
its partitions. Nearly all of it is in `finish`, even if no value is added.

| Values | Gap | Partitions | Size | A round, by the README | Measured |
|-:|-:|-:|-:|-:|-:|
| 10 million | 1,000 | 9,767 | 15 MB | 0.34 ms | 2 ms |
| 100 million | 2 | 97,658 | 29 MB | 2.5 ms | 5.7 ms |
| 100 million | 1,000 | 97,658 | 153 MB | 2.5 ms | 44 ms |
| 100 million | 10^9 | 97,658 | 402 MB | 2.5 ms | 117 ms |

bench/main.stet ran about 1.5 times as slowly here as the README's table, so the machine doesn't explain
it. The ticket for saving only asked for a cost in proportion to the saved bytes, and that's met.

### For the owner to decide
1. **Reading on after `skip_to_predecessor` can give another record's bounds.** This is the open
   question in NOTES.md, and it happens even with hits in order. Over 0, 40, 40, 95, 4096, skip to each
   hit, and then take the record's start from `next()` and its end from `peek()`. The hit at 50 gives
   40 to 95. The hit at 60 then gives 95 to 4096, and the hit at 100 gives 4096 and no end. So one
   repeated record shifts later hits too. The entries that the skip returns are all right, and the README
   warns of this, but the only sign at run time is that the cursor's `index` isn't the entry's.
2. **Gaps that widen gradually, as retries with backoff do, take up to 1.5 times the room that the
   best cuts would.** Take 130 gaps of 2, then the gaps floor(2 × 1.9^i) for i from 0 to 19, then those
   twenty in reverse, all 200 times over. That takes 12.0 bits a value, where 8.05 is possible. Without
   the reversed gaps it's 9.1 against 7.0. The README only promises 5% and 10% on its own samples, whose
   density changes at once.

### What I tried, and found right
- `get`, both searches and mixed cursor moves against a plain list, on 237 patterns. They included
  runs, repeats, bursts, packed fields, heavy tails and both ends of Int. Each was also grown in steps
  of 37, 1,000 and 9,000, saved and loaded, and was then at most 0.4% larger than in one go.
- Those patterns' sizes against the best possible cuts. Apart from gradual gaps, all were within 8%.
  With 20,000 seeds of the tests' own bursts, the cuts and small steps each lost 3% at most.
- A reader and a writer in Python, made from FORMAT.md. They agreed with `load` on all of 32,500
  frames with right checksums, of which 6,436 load. These had arbitrary cuts, runs of up to 2^56 and
  forged contents. The reader also read back 60 sequences that `save` wrote.
- The new search and skip against the old, for time, in long runs and among up to 4 million repeats.
  `predecessor` was never more than 20 ns slower. Among repeats the new skip took up to 65 ns where
  `skip_to`, which mostly has no need to move, took 2 to 9.
- Peak memory in building up to 200 million values, which was about twice the result, as the README says.
- The README's three programs, and claims about saving and loading, from a project that adds the package.

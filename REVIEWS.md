# Reviews

## 2027-01-07, of d8215a9
I found no wrong answer, lost value or panic. There's one bug, which is about time.

### Bug: carrying on takes up to 46 times as long as the README says
**Input.** Build the 100 million values 0, 1000, 2000 and so on, with `stet build`. Then add the next
value 3,000 times, each by `builder = sequence.into_builder()`, one `push` and
`sequence = builder.finish()`. Nothing is saved or loaded, and `stet check --copies` finds no copy in
the caller.

**Right answer.** About 8 s in all. README.md says "With evenly spread values, carrying on and finishing
take about 0.1 ms, plus 25 ns for each partition", which is 2.5 ms a round for these 97,658 partitions.

**What it did.** It took 132 s, with the right values. The time follows the sequence's bytes, and not
its partitions. Nearly all of it is in `finish`, even if no value is added.

| Values | Gap | Partitions | Size | A round, by the README | Measured |
|-:|-:|-:|-:|-:|-:|
| 10 million | 1,000 | 9,767 | 15 MB | 0.34 ms | 2 ms |
| 100 million | 2 | 97,658 | 29 MB | 2.5 ms | 5.7 ms |
| 100 million | 1,000 | 97,658 | 153 MB | 2.5 ms | 44 ms |
| 100 million | 10^9 | 97,658 | 402 MB | 2.5 ms | 117 ms |

bench/main.stet ran about 1.5 times as slowly here as the README's table, so the machine doesn't explain
it. The ticket for saving only asked for a cost in proportion to the saved bytes, and that's met.

### For the owner to decide
1. **Reading on after `skip_to_predecessor` can give another record's bounds.** This is the open
   question in NOTES.md, and it happens even with hits in order. Over 0, 40, 40, 95, 4096, skip to each
   hit, and then take the record's start from `next()` and its end from `peek()`. The hit at 50 gives
   40 to 95. The hit at 60 then gives 95 to 4096, and the hit at 100 gives 4096 and no end. So one
   repeated record shifts later hits too. The entries that the skip returns are all right, and the README
   warns of this, but the only sign at run time is that the cursor's `index` isn't the entry's.
2. **Gaps that widen gradually, as retries with backoff do, take up to 1.5 times the room that the
   best cuts would.** Take 130 gaps of 2, then the gaps floor(2 × 1.9^i) for i from 0 to 19, then those
   twenty in reverse, all 200 times over. That takes 12.0 bits a value, where 8.05 is possible. Without
   the reversed gaps it's 9.1 against 7.0. The README only promises 5% and 10% on its own samples, whose
   density changes at once.

### What I tried, and found right
- `get`, both searches and mixed cursor moves against a plain list, on 237 patterns. They included
  runs, repeats, bursts, packed fields, heavy tails and both ends of Int. Each was also grown in steps
  of 37, 1,000 and 9,000, saved and loaded, and was then at most 0.4% larger than in one go.
- Those patterns' sizes against the best possible cuts. Apart from gradual gaps, all were within 8%.
  With 20,000 seeds of the tests' own bursts, the cuts and small steps each lost 3% at most.
- A reader and a writer in Python, made from FORMAT.md. They agreed with `load` on all of 32,500
  frames with right checksums, of which 6,436 load. These had arbitrary cuts, runs of up to 2^56 and
  forged contents. The reader also read back 60 sequences that `save` wrote.
- The new search and skip against the old, for time, in long runs and among up to 4 million repeats.
  `predecessor` was never more than 20 ns slower. Among repeats the new skip took up to 65 ns where
  `skip_to`, which mostly has no need to move, took 2 to 9.
- Peak memory in building up to 200 million values, which was about twice the result, as the README says.
- The README's three programs, and claims about saving and loading, from a project that adds the package.

## 2027-01-07, a second look, of acb6ffd
I looked where the review above didn't, and found no new bug. The code hasn't changed since, so its
bug and its two questions are still open.

### For the owner to decide
1. **Saving and loading each peak at about three times the sequence's size.** The 100 million values
   0, 1000, 2000 and so on take 153 MB. The process peaks at 307 MB in building them, at 455 MB in
   `save`, and at 460 MB in `load`, counting the 150 MB that it's given. The README only gives the
   figure for building, so someone who plans memory by that could build a sequence and fail to save it.
2. **Many builders at once can take far more than their sequences.** An index with a builder for each
   search term has this shape. 5,000 open builders, each given 0 to 19,999, take 660 MB, and the
   finished sequences take 0.4 MB. That's the README's 128 KB for each builder, which it keeps even
   after its values are encoded. But "Building can briefly take twice the memory of the finished
   sequence" leaves it out.

### What I tried, and found right
- Other builds of an importing program: plain, `--dev`, `--min`, `--no-avx512`, a release, JavaScript
  and Wasm. Each saved, loaded and carried on 600 sequences, with 2.8 million values in all, starting
  near both ends of Int, 2^31 and ±2^53. Reads, both searches and all three skips agreed with a plain
  list, and the saved bytes had the same hash in all seven.
- Growing 160 patterns by 1, 7, 1,024 and 16,384 values at a time, with runs and periods on both sides
  of 1,024. The values were right, the result was at most 2.4% larger than in one go, and every run of
  more than 1,024 stayed a run. Fifty more rounds that added nothing never made one larger.
- A search for the worst cuts, by hill climbing through 60,000 repeating patterns of two to five
  stretches whose density changes at once. The worst was 8% above the best possible cuts.
- Up to a million small sequences kept end to end, and read back by `load_at`. Each load's time follows
  its own size, and not what comes after it. A sequence that's cut off at one of five places, with
  another appended after it, was always refused.
- 32 jobs on several threads, each searching one shared sequence and carrying on from a copy of it.
- Times on eleven patterns of 10 million values, most of them chosen to be awkward. One far outlier
  slows the searches from about 110 ns to 200. The slowest search took 280 ns, and the slowest build
  140 ns a value.
- Easy mistakes with a cursor. The compiler refuses `cursor.get(index)`, which would count from the
  cursor, and a `for` over a cursor that's used again, which wouldn't move it.
- The answers that demo/main.stet prints, against Python.

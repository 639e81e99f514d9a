# Notes

## Open questions
- Does the limit of 20% on slower building apply to every input? Finding gradual gaps costs under 15%
  on the benchmark and on the retry times in the tests. It costs up to 30% where the gaps climb steeply
  and come back every 40 to 130 values, with hardly any dense stretch between. Trying fewer cuts there
  brought that to 23%, but left other gradual gaps more than 10% above the best. So size came first.

## Rules that must always hold
1. I get back exactly the values that I put in, each at its own index, repeats included.
2. `successor` gives me the first value at or above my target, and finds nothing only if there's none.
3. Input that ever decreases is refused, and I'm told the position. No other input is refused.
4. A cursor never moves backward, and a skip never passes the value that I asked for.
5. Each partition uses the smallest form that can hold it exactly.
6. Dense and sparse stretches each stay small, even when they're in the same sequence, and also
   when one turns gradually into the other.
7. What I save is exactly what I load, and carrying on never changes a value that's already there.
8. Whatever bytes I load, I get either a refusal or a sequence whose values never decrease, whose
   partitions have their smallest forms, and whose reads, searches and cursors are right.
9. Growing a sequence in many small steps doesn't make it large.
10. What's saved now loads in every later release.
11. `predecessor` gives me the last value at or below my target, at its last index, and finds nothing
    only if there's none.
12. Whenever `skip_to_predecessor` gives me an entry, it's the one that `predecessor` gives for that
    target.
13. The size that a sequence reports is what it really keeps, spare room included.
14. On average, a round of carrying on doesn't cost more because the earlier values take more bytes.
15. Saving needs little more memory than the sequence and the bytes that it returns.

## Other rules
- Positions and indexes count from 0.
- Values are signed 64-bit integers, so the caller has to shift a u64 from 2^63 up into that range.
- There are just three forms, so a long stretch of one repeated value takes about 1.3 bits a value.
- A refused value doesn't spoil the stream. The position in a later refusal counts only the values
  that were accepted, so it's the index that the value would have had.
- "Smallest" counts a partition's bits, since every form has the same header. A bitmap wins a tie
  with Elias-Fano, and a partition of one value is a run.
- A sequence holds at most 2^56 values. A builder that's given more panics, in a later `push` or in
  `finish`. That includes one that carries on from forged bytes.
- Only the very bytes that saving would write are loaded. So bytes are also damaged if they break a tie
  between forms the other way, keep two touching runs apart, or pad a number or the bits.
- A load gives the first reason that it finds: the offset, not a sequence, the version, a damaged
  size, cut short, other damage, and then bytes left over.
- Carrying on may leave spare room even if no value is added. Loading what was saved gives the same
  sequence without it, so the two can report different sizes.
- Carrying on may cut the last few thousand values into other partitions, even if none is added. A run
  of more than 1,024 values stays a run. A shorter one may be merged with its neighbors where that's
  smaller, as it would be in one go.

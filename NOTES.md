# Notes

## Rules that must always hold
1. I get back exactly the values that I put in, each at its own index, repeats included. Carrying on
   never changes a value that's already there.
2. `successor` gives me the first value at or above my target, and finds nothing only if there's none.
3. `predecessor` gives me the last value at or below my target, at its last index, and finds nothing
   only if there's none. Any entry that `skip_to_predecessor` gives me is that same one.
4. Input that ever decreases is refused, and I'm told the position. No other input is refused.
5. A cursor never moves backward, and a skip never passes the value that I asked for.
6. Each partition uses the smallest form that can hold it exactly.
7. Dense and sparse stretches each stay small, even when they're in the same sequence, when one turns
   gradually into the other, and when the sequence grows in many small steps.
8. What I save is exactly what I load, in this release and in every later one.
9. Whatever bytes I load, I get either a refusal or a sequence whose values never decrease, whose
   partitions have their smallest forms, and whose reads, searches and cursors are right.
10. The size that a sequence reports is what it really keeps, spare room included.
11. On average, a round of carrying on doesn't cost more because the earlier values take more bytes.
12. Saving needs little more memory than the sequence and the bytes that it returns.

## Other rules
- The position in a refusal counts from 0, and counts only the values that were accepted. So it's the
  index that the value would have had, even after earlier refusals.
- "Smallest" counts a partition's bits, since every form has the same header. A bitmap wins a tie
  with Elias-Fano, and a partition of one value is a run.
- Size comes before the speed of building. Looking for gradual gaps may add up to 30% to a build, where
  the gaps climb steeply and come back every 40 to 130 values with hardly any dense stretch between.
- A load gives the first reason that it finds: the offset, not a sequence, the version, a damaged
  size, cut short, other damage, and then bytes left over.
- Carrying on may leave spare room, and may cut the last few thousand values into other partitions,
  even if no value is added. A run of more than 1,024 values stays a run. A shorter one may be merged
  with its neighbors where that's smaller, as it would be in one go.

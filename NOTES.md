# Notes

## Open questions
- Should a sequence be saved to a file? SPEC.md only speaks of building and reading one, so it lives
  in memory, and there's no byte format to keep stable.
- SPEC.md doesn't say how wide the integers are. A sequence holds any Int, negative ones too, so a
  u64 from 2^63 up has to be shifted into that range by the caller.
- Should a long stretch of one repeated value be as cheap as a run? SPEC.md's run is only for
  consecutive values, so it takes about 1.3 bits a value, or 160 MB for a billion. A fourth form could
  hold it in one header.
- Should a decrease spoil the whole stream? Only that `push` is refused, so a caller who catches the
  failure can finish a sequence without the value, and later positions don't count it. The builder
  could refuse everything from then on instead.

## Rules that must always hold
1. I get back exactly the values that I put in, each at its own index, repeats included.
2. A search gives me the first value at or above my target, and finds nothing only if there's none.
3. Input that ever decreases is refused, and I'm told the position. No other input is refused.
4. A cursor never moves backward, and a skip never passes the value that I asked for.
5. Each partition uses the smallest form that can hold it exactly.
6. Dense and sparse stretches each stay small, even when they're in the same sequence.

## Other rules
- Positions and indexes count from 0.
- A caller may go on after a refused `push`. The position in a later refusal counts only the values
  that were accepted, so it's the index that the value would have had.
- "Smallest" counts a partition's bits, since every form has the same header. A bitmap wins a tie
  with Elias-Fano, and a partition of one value is a run.
- A sequence holds at most 2^56 values. A builder that's given more panics, in a later `push` or in
  `finish`.

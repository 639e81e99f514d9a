# rising
Stores integers that only go up, such as file offsets or the numbers of matching records, in a few
bits each. You can read one by its index, find the first at or above a target, or skip through them
with a cursor, all without unpacking the rest. Any Int can be stored, and repeats keep their indexes.

Add it to your project with `stet add DIR local/rising`, where DIR is this folder.

```stet
import local/rising { Builder }

fn main() {
  var builder = Builder.new()
  for offset in [0, 40, 40, 95, 4096] { builder.push(offset) }  // This fails on a decrease.
  offsets = builder.finish()

  if offsets.get(3) is some(offset) { Console.print("{offset}") }  // 95
  if offsets.successor(1) is some(found) { Console.print("{found.value} at {found.index}") }  // 40 at 1

  var cursor = offsets.cursor()
  _ = cursor.skip_to(50)
  _ = cursor.skip_to(0)  // A cursor never goes back, so this leaves it on 95.
  while cursor.next() is some(offset) { Console.print("{offset}") }  // 95, and then 4096
}
```

demo/main.stet is a longer program, which indexes a log and intersects two lists of records.

| Call | What it does |
|-|-|
| `Sequence.of(values)` | Builds a sequence from a list. It fails with `Decrease { position, previous, value }` at the first value that's below the one before it. |
| `Builder.new()`, `push(value)`, `finish()` | Does the same from a stream. A `push` that's refused changes nothing. |
| `size()`, `is_empty()` | Count the values. |
| `get(index)` | Returns a value, or none if the index is out of range. |
| `successor(target)` | Returns the first value at or above the target as an `Entry { index, value }`, or none. |
| `size_in_bytes()`, `layout()` | Say how much memory it takes, and which form each partition has. |
| `cursor()` | Returns a cursor that stands on the first value. It borrows the sequence, and any number can be open at once. |

| On a cursor | What it does |
|-|-|
| `next()` | Returns the value that it stands on, and moves past it. To visit them all, write `for value in sequence.cursor()`. |
| `skip_to(target)` | Moves to the first value from here on that's at or above the target, and returns that Entry without passing it. |
| `skip_to_index(index)` | Moves to an index, unless it's already there or beyond, and returns the Entry that it's then on. |
| `peek()`, `index`, `is_done()` | Say where it is. A skip that finds nothing leaves it past the end, where it stays. |

## Size and speed
The values are cut into partitions where their density changes. Each partition has a 32-byte header,
and takes the smallest of three forms:
- A **run** of consecutive values takes no bits, and can be of any length.
- A **bitmap** takes a bit for each number from its first value to its last.
- **Elias-Fano** packs the values' low bits side by side, and writes their high bits as gaps in a bit
  string. That's about 2 + log2(mean gap) bits a value. It's the only form that can hold a repeat.

The last two hold up to 1,024 values, so a read scans only a few words once its partition is found.
Building can briefly take twice the memory of the finished sequence.

These are from bench/main.stet, with 10 million values on one core of a Xeon server. The bits include
headers, and the rest are nanoseconds for each value or call. `get` and `successor` are at random
places, and each `skip_to` goes about 20 values ahead. A plain list takes 64 bits a value, and about
135 ns for a binary search.

| Gaps | Bits | Build | `get` | `successor` | `next` | `skip_to` |
|-|-:|-:|-:|-:|-:|-:|
| All 1 | 0.0 | 8 | 5 | 6 | 1.6 | 4 |
| 1 to 3 | 2.3 | 13 | 75 | 60 | 2.9 | 16 |
| 0 to 2,000 | 12.3 | 13 | 100 | 135 | 5.7 | 56 |
| Dense clusters, far apart | 3.1 | 13 | 90 | 70 | 3.0 | 17 |
| Of every scale up to 2^23 | 20.6 | 55 | 110 | 265 | 5.7 | 78 |

## What's proved
These hold for every input, down to the bits that are written and read.
- Input is refused exactly when it decreases, with the position and the two values of the first
  decrease. A refused `push` leaves the builder as it was.
- A sequence's size is the number of values that were accepted. `get` gives back each one at its own
  index, repeats included, and none at any other index.
- `successor` finds the first value at or above the target, at its first index, and finds nothing
  only if there's none.
- A cursor never moves backward. `next` and `peek` return the value at its index, `skip_to` stops on
  the first value from there on that's at or above the target, and `skip_to_index` goes to that index
  or the end, unless it's already beyond it.
- `layout` puts each value in exactly one partition, and gives the bits that each really takes. No
  other form that can hold a partition's values is smaller, with any number of low bits. That
  includes a long run that was joined from pieces.
- `size_in_bytes` is those bits, plus 32 to 40 bytes for each partition and at most 64 more.
- A builder always has fewer than 16,384 values (128 KB) waiting to be encoded.
- Every call ends, and none panics, unless a builder has been given more than 2^56 values. The proofs
  don't cover running out of memory.

Your own claims can build on these, through `values()` on a Sequence, a Builder or a Cursor.
slow/importer.sh does that from another project. The lemmas are in storage/proofs/.

## What's checked at run time
Only that limit of 2^56 values, at which `push` or `finish` panics. A build keeps some other guards,
which are proved never to fail. `stet add` reports that panic, and also 2 guards that it doesn't name
and calls unproved. `stet prove` finds no guard in the package that's unproved.

## What's only tested
- That dense and sparse stretches each stay small, which depends on where the cuts fall. The proofs
  would allow any cuts that are at most 1,024 values apart. The cuts come from a quick search and may
  not be the best. They're within 5% of the best on a sample of every pair of twelve densities, and
  within 10% on generated bursts of up to 1,025 values, with jumps of every scale between them.
- That touching runs are joined, and which form wins a tie.
- What's really on the heap. Tests count the bytes that are allocated, and find that `size_in_bytes`
  is exact, that a builder holds at most 128 KB more than its sequence so far (not counting spare
  room), and that `finish` gives back the spare room.

The tests also compare `get`, `successor` and cursors with a plain list, on generated values of many
densities, at both ends of Int and on a stream of 20 million.

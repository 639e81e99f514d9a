# rising
Stores integers that only go up, such as file offsets or the numbers of matching records, in a few
bits each. You can read one by its index, find the first at or above a target, or skip through them
with a cursor, all without unpacking the rest. Any Int can be stored, and repeats keep their indexes.

Add it to your project with `stet add DIR local/rising`, where DIR is this folder.

```stet
import local/rising { Builder }

fn main() {
  var builder = Builder.new()
  for offset in [0, 40, 40, 95, 4096] { builder.push(offset) }  // This fails on a decrease.
  offsets = builder.finish()

  if offsets.get(3) is some(offset) { Console.print("{offset}") }  // 95
  if offsets.successor(1) is some(found) { Console.print("{found.value} at {found.index}") }  // 40 at 1

  var cursor = offsets.cursor()
  _ = cursor.skip_to(50)
  _ = cursor.skip_to(0)  // A cursor never goes back, so this leaves it on 95.
  while cursor.next() is some(offset) { Console.print("{offset}") }  // 95, and then 4096
}
```

demo/main.stet is a longer program, which indexes a log and intersects two lists of records.

| Call | What it does |
|-|-|
| `Sequence.of(values)` | Builds a sequence from a list. It fails with `Decrease { position, previous, value }` at the first value that's below the one before it. |
| `Builder.new()`, `push(value)`, `finish()` | Does the same from a stream. A `push` that's refused changes nothing. |
| `size()`, `is_empty()` | Count the values. |
| `get(index)` | Returns a value, or none if the index is out of range. |
| `successor(target)` | Returns the first value at or above the target as an `Entry { index, value }`, or none. |
| `size_in_bytes()`, `layout()` | Say how much memory it takes, and which form each partition has. |
| `cursor()` | Returns a cursor that stands on the first value. It borrows the sequence, and any number can be open at once. |

| On a cursor | What it does |
|-|-|
| `next()` | Returns the value that it stands on, and moves past it. To visit them all, write `for value in sequence.cursor()`. |
| `skip_to(target)` | Moves to the first value from here on that's at or above the target, and returns that Entry without passing it. |
| `skip_to_index(index)` | Moves to an index, unless it's already there or beyond, and returns the Entry that it's then on. |
| `peek()`, `index`, `is_done()` | Say where it is. A skip that finds nothing leaves it past the end, where it stays. |

## Size and speed
The values are cut into partitions where their density changes. Each partition has a 32-byte header,
and takes the smallest of three forms:
- A **run** of consecutive values takes no bits, and can be of any length.
- A **bitmap** takes a bit for each number from its first value to its last.
- **Elias-Fano** packs the values' low bits side by side, and writes their high bits as gaps in a bit
  string. That's about 2 + log2(mean gap) bits a value. It's the only form that can hold a repeat.

The last two hold up to 1,024 values, so a read scans only a few words once its partition is found.
Building can briefly take twice the memory of the finished sequence.

These are from bench/main.stet, with 10 million values on one core of a Xeon server. The bits include
headers, and the rest are nanoseconds for each value or call. `get` and `successor` are at random
places, and each `skip_to` goes about 20 values ahead. A plain list takes 64 bits a value, and about
135 ns for a binary search.

| Gaps | Bits | Build | `get` | `successor` | `next` | `skip_to` |
|-|-:|-:|-:|-:|-:|-:|
| All 1 | 0.0 | 6 | 4 | 4 | 1.4 | 3 |
| 1 to 3 | 2.3 | 10 | 60 | 50 | 2.7 | 14 |
| 0 to 2,000 | 12.3 | 11 | 100 | 150 | 5.2 | 48 |
| Dense clusters, far apart | 3.1 | 10 | 90 | 65 | 2.7 | 16 |
| Of every scale up to 2^23 | 20.6 | 42 | 100 | 245 | 5.4 | 72 |

## What's proved
These hold for every call that returns. That no call panics is only tested.
- Input is refused exactly when it decreases, with the position and the two values of the first
  decrease. A refused `push` leaves the builder as it was.
- A sequence's size is the number of values that were accepted, and `get` finds a value at exactly
  the indexes below that.
- The form that's chosen for a partition can hold its values, and no other that can is smaller, with
  any number of low bits. Writing the values in that form, and joining runs, are only tested.
- A cursor that's already at or beyond a skip's target or index stays where it is.

## What's checked at run time
A cursor never moves backward. That's checked on every move, so a bug would panic instead.

## What's only tested
- That `get`, `successor` and cursors return the right values. They're compared with a plain list, on
  generated values of many densities and at both ends of Int, and on a stream of 20 million.
- Where the cuts fall. They come from a quick search and may not be the best, but on a sample of
  every pair of nine densities they're within 5% of the best.

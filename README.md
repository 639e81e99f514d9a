# rising
This is a Stet package for keeping long lists of integers that never go down, such as file offsets or
the numbers of matching records. It stores each one in a few bits, where a plain list takes 64. You can
read a value by its index, find the nearest one on either side of a target, or skip through them with a
cursor, all without unpacking the rest. You can also save a sequence as bytes, and add to it later.

## Building and reading a sequence
Add the package to your project with `stet add DIR local/rising`, where DIR is this folder. Then put
this in src/main.stet, and run it with `stet run`. The comments show what it prints.

```stet
import local/rising { Builder }

fn main() {
  var builder = Builder.new()
  for offset in [0, 40, 40, 95, 4096] { builder.push(offset) }  // This fails on a decrease.
  offsets = builder.finish()

  if offsets.get(3) is some(offset) { Console.print("{offset}") }  // 95
  if offsets.successor(1) is some(found) { Console.print("{found.value} at {found.index}") }  // 40 at 1

  var cursor = offsets.cursor()
  _ = cursor.skip_to(50)
  _ = cursor.skip_to(0)  // A cursor never goes back, so this leaves it on 95.
  while cursor.next() is some(offset) { Console.print("{offset}") }  // 95, and then 4096
}
```

Indexes count from 0, and repeated values keep theirs. Any Int can be stored, so only a u64 from 2^63
up has to be shifted into range first. demo/main.stet is a longer program, which indexes a log and
intersects two lists of records.

| Call | What it does |
|-|-|
| `Sequence.of(values)` | Builds a sequence from a list. It fails with `Decrease { position, previous, value }` at the first value that's below the one before it. |
| `Builder.new()`, `push(value)`, `finish()` | Does the same from a stream. A `push` that's refused changes nothing. |
| `size()`, `is_empty()` | Count the values. |
| `get(index)` | Returns a value, or none if the index is out of range. |
| `successor(target)` | Returns the first value at or above the target as an `Entry { index, value }`, or none. |
| `predecessor(target)` | Returns the last value at or below the target as an Entry, or none. If that value is repeated, this is its last index. |
| `size_in_bytes()`, `layout()` | Say how much memory it takes, and which form each partition has. |
| `cursor()` | Returns a cursor that stands on the first value. It borrows the sequence, and any number can be open at once. |

| On a cursor | What it does |
|-|-|
| `next()` | Returns the value that it stands on, and moves past it. To visit them all, write `for value in sequence.cursor()`. |
| `skip_to(target)` | Moves to the first value from here on that's at or above the target, and returns that Entry without passing it. |
| `skip_to_predecessor(target)` | Returns what `predecessor` does, and moves to that Entry without passing it. If there's none, or the cursor has already passed it, the cursor stays where it is. |
| `skip_to_index(index)` | Moves to an index, unless it's already there or beyond, and returns the Entry that it's then on. |
| `peek()`, `index`, `is_done()` | Say where it is. A `skip_to` or `skip_to_index` that finds nothing leaves it past the end, where it stays. |

## Finding the record that holds a byte
If the values are where records start, a byte is in its predecessor's record. A repeated offset means
that the earlier records are empty, so you get the last of them.

```stet
import local/rising { Sequence }

fn main() {
  offsets = Sequence.of([0, 40, 40, 95, 4096])
  if offsets.predecessor(94) is some(record) { Console.print("{record.value} at {record.index}") }  // 40 at 2

  var cursor = offsets.cursor()
  for hit in [10, 50, 60, 95] {
    if cursor.skip_to_predecessor(hit) is some(record) { Console.print("{record.index}") }  // 0, 2, 2, 3
  }

  while cursor.next() is some(offset) { Console.print("{offset}") }  // 95, and then 4096
}
```

A cursor never goes back. If it has already passed a hit's record, because the hits are out of order or
you've read on, the skip still returns that record, in the time of a `predecessor`. The cursor's `index`
is then beyond the record's, and reading on starts from the cursor. Use `get` to read from the record.

## Saving and loading
A sequence is saved as bytes, and you choose where to store them, so the package needs no permissions.

```stet
import local/rising { Sequence }

fn main() {
  bytes = Sequence.of([0, 40, 40, 95, 4096]).save()
  offsets = Sequence.load(bytes)  // This fails if the bytes are cut short or damaged.
  Console.print("{offsets.size()} values in {bytes.size} bytes")  // 5 values in 27 bytes
}
```

| Call | What it does |
|-|-|
| `save()` | Returns the bytes, which are the same on any machine. FORMAT.md describes them, and every later release will load them. |
| `Sequence.load(bytes)` | Loads bytes that hold exactly one sequence. |
| `Sequence.load_at(bytes, offset)` | Loads the sequence that starts at an offset, and returns `Loaded { sequence, end }`. If you keep sequences end to end, the next one starts at `end`. |

| A load fails with a `LoadError` | When |
|-|-|
| `:bad_offset(offset)` | The offset is negative or beyond the end of the bytes. |
| `:not_a_sequence` | The bytes don't start as a saved sequence does. |
| `:unknown_version(version)` | This release doesn't know their format version. |
| `:cut_short` | They end too soon, or there are none. |
| `:damaged` | A checksum is wrong, or they describe something that `save` would never write. |
| `:left_over(count)` | `load` found more bytes after the sequence. |

The checksums only catch accidents. Forged bytes may load, and then they're a sound sequence of the
forger's values. That can be a run of 2^56, so look at `size()` before you list or add to one that you
don't trust.

## Carrying on
A sequence can't be changed, but you can carry on from it, whether it was built or loaded.
`into_builder()` returns a builder that acts as if it had been given all the values. It uses the
sequence up, or a copy if you use the sequence again.

```stet
import local/rising { Sequence }

fn main() {
  var builder = Sequence.of([0, 40, 40, 95, 4096]).into_builder()
  builder.push(5000)  // This would fail below 4096.
  Console.print("{builder.finish().size()} values")  // 6 values
}
```

Each round unpacks the last 11,264 values at most, so that they can be packed again with those that
follow. That's what keeps a sequence small as it grows. With evenly spread values, carrying on and
finishing take about 0.1 ms, plus 25 ns for each partition (see Size), however many bytes the earlier
values take.

That's an average over many rounds. A sequence that's been carried on keeps up to 1% of spare room,
which `size_in_bytes()` counts and `save` leaves out. The first round after a build or a load copies
the whole sequence to make that room, and so does each round that fills it. That comes once in every
0.8% of growth, and averages about 100 ns for each new byte.

## Size
The values are cut into partitions where their density changes. Each partition has a 32-byte header
and up to 8 bytes of the lookup tables that find it, and takes the smallest of three forms:
- A **run** of consecutive values takes no bits, and can be of any length.
- A **bitmap** takes a bit for each number from its first value to its last.
- **Elias-Fano** packs the values' low bits side by side, and writes their high bits as gaps in a bit
  string. That's about 2 + log2(mean gap) bits a value. It's the only form that can hold a repeat, so
  a long stretch of one repeated value takes about 1.3 bits a value.

The last two hold up to 1,024 values, so a read scans only a few words once its partition is found.

Saved bytes are never more than `size_in_bytes()`, and up to three values between 0 and a million take
at most 32.

A sequence holds at most 2^56 values. A builder that's given more panics, in a later `push` or in
`finish`. The values that it carried on from count too.

## Peak memory
Memory briefly peaks above the size of the sequence. The example is 100 million values that are 1,000
apart, which take 153 MB, or 150 MB when they're saved.

| While | The peak is about | Example |
|-|-|-:|
| Building or carrying on | Twice the finished sequence, plus up to 128 KB for each open builder | 307 MB |
| Saving | The sequence and the bytes that are returned, so at most twice | 307 MB |
| Loading | The bytes that are given and twice the sequence, so at most three times | 461 MB |

A builder keeps its latest values unpacked, at 8 bytes each, in room that doubles as it's needed. That
reaches 128 KB (131,072 bytes) after 8,192 values, and is kept until `finish`, however well they pack.
So 5,000 open builders with 20,000 values each take about 660 MB, even if their finished sequences
come to 0.4 MB.

## Speed
This table is from bench/main.stet, with 10 million values on one core of a Xeon server. The bits
include headers, and the rest are nanoseconds for each value or call. `get` and the searches are at
random places, and each skip's target is about 20 values after the last. A plain list takes 64 bits a
value, and about 110 ns for a binary search.

| Gaps | Bits | Build | `get` | `successor` | `predecessor` | `next` | `skip_to` | `skip_to_predecessor` | `save` | `load` |
|-|-:|-:|-:|-:|-:|-:|-:|-:|-:|-:|
| All 1 | 0.0 | 7.5 | 5 | 5 | 7 | 1.5 | 3 | 4.5 | 0.0 | 0.0 |
| 1 to 3 | 2.3 | 12 | 60 | 50 | 55 | 2.6 | 14 | 17 | 0.07 | 8 |
| 0 to 2,000 | 12.3 | 13 | 85 | 115 | 150 | 5.3 | 51 | 55 | 0.5 | 10 |
| Dense clusters, far apart | 3.1 | 13 | 80 | 65 | 80 | 2.7 | 16 | 19 | 0.1 | 9 |
| Of every scale up to 2^23 | 20.6 | 58 | 95 | 190 | 230 | 5.3 | 76 | 77 | 0.9 | 12 |
| About 3,000 copies of each value | 1.4 | 14 | 55 | 35 | 45 | 5.1 | 2 | 10 | 0.04 | 8 |

Saving copies the bits once. Loading trusts none of them, so it unpacks each partition and packs it
again. Neither walks through a run, which takes the same time however long it is. A list of three
values saves in about 35 ns, and loads in about 240.

## What's proved
These hold for every input, down to the bits that are written and read.
- Input is refused exactly when it decreases, with the position and the two values of the first
  decrease. A refused `push` leaves the builder as it was.
- A sequence's size is the number of values that were accepted. `get` gives back each one at its own
  index, repeats included, and none at any other index.
- `successor` finds the first value at or above the target, at its first index, and finds nothing
  only if there's none.
- `predecessor` finds the last value at or below the target, at its last index, and finds nothing only
  if there's none.
- A cursor never moves backward. `peek` and `next` return the value that it stands on, and `next` then
  moves on by one.
- `skip_to` stops on the first value from the cursor on that's at or above the target. `skip_to_index`
  stops on that index, unless the cursor has passed it. With no such value, both go past the end.
- `skip_to_predecessor` returns exactly what `predecessor` does, wherever the cursor is, and moves to
  that entry. If there's none, or the cursor has passed it, the cursor doesn't move.
- Each value is in exactly one partition, and `layout` gives the bits that each partition takes.
- Each partition has the smallest form that can hold its values, and runs that touch are one partition.
  That doesn't make the whole sequence small, which is only tested.
- `size_in_bytes` reports the partitions' bits, plus 32 to 40 bytes for each and at most 64 more,
  plus the spare room. That's at most 1% of the bits, and there's none unless the sequence came from
  carrying on.
- A builder always has fewer than 16,384 values (128 KB) waiting to be encoded.
- What's saved loads, with the same values and layout, and saving that gives the same bytes. `load_at`
  finds its end whatever is around it, and `load` refuses it if any bytes follow.
- The saved bytes are never more than `size_in_bytes`, even without its spare room.
- Saved bytes that have lost any of their end are refused as cut short. They're also refused if any one
  byte is changed.
- `load_at` fails with `:bad_offset` exactly when the offset is negative or beyond the end of the bytes.
- Any sequence that loads, even from forged bytes, has values that never decrease, and keeps every rule
  in this list.
- `into_builder` gives a builder with exactly the sequence's values, so carrying on changes none of
  them, and refusals count from the start of the whole sequence.
- Every call ends, and none panics, unless a builder has been given more than 2^56 values, counting
  those that it carried on from. No load panics. The proofs don't cover running out of memory.

Your own claims can build on these, through `values()` on a Sequence, a Builder or a Cursor, and
`spare_bytes()` on a Sequence. slow/importer.sh does that from another project. The lemmas that you can
call are in saving.stet.

## What's checked at run time
A builder checks the limit of 2^56 values. Each load encodes what it has built, and refuses the bytes
unless they're the same. That's how it finds a form that isn't the smallest.

A build keeps some other guards, which are proved never to fail. `stet add` reports that panic, and also
3 guards that it doesn't name and calls unproved. `stet prove` finds no guard in the package that's
unproved.

## What's only tested
These hold for the inputs that the tests try, and aren't proved for others.
- That dense and sparse stretches each stay small, which depends on where the cuts fall. The proofs
  would allow any cuts that are at most 1,024 values apart. The cuts come from a quick search and may
  not be the best. They're within 5% of the best on a sample of every pair of twelve densities, and
  within 10% on generated bursts of up to 1,025 values, with jumps of every scale between them.
  They're also within 10% on generated dense stretches with gaps between them that widen, narrow or
  both, by a fixed step or by a factor of up to 2.5, with and without jitter. Other input may do worse.
  "Within 5% of the best" and "within 10% of the best" count the bits and 32 bytes a partition, and not
  the lookup tables. So `size_in_bytes()` can be further from its best where partitions are short.
- That a sequence stays small as it grows in small steps. It's within 5% of one that's built in one go
  for each of twelve densities, and within 10% on generated bursts and gradual gaps. That a continued
  run stays one run depends on the cuts too.
- Which form wins a tie.
- That the bytes are as FORMAT.md says, on samples that another program worked out from that page, and
  that three small values take at most 32. One sample that an earlier release saved still loads.
- Which reason a changed or forged byte is refused for, and how the reasons are worded.
- That saving, loading and carrying on cost no more than in proportion to the bytes. Tests use a run of
  2^56 values, and count what's allocated for forged counts.
- That rounds of carrying on don't pay for the earlier values' bytes. One test counts what they
  allocate, for gaps of every width, and another times them on 20 million values.
- What's really on the heap. Tests count the bytes that are allocated, and find that `size_in_bytes`
  is exact, that a builder holds at most 128 KB more than its sequence so far (not counting spare
  room), and that `finish` gives back all the spare room that it doesn't report. They also find that
  saving allocates only the bytes that it returns. The peaks above were measured by hand.

The tests also compare `get`, both searches and cursors with a plain list, on generated values of many
densities, at both ends of Int and on a stream of 20 million that's saved, loaded and carried on.

## Working on the package
`stet test` runs the tests, and `stet prove` proves the claims. A change has to pass
`stet prove --thorough`, and then `stet test --thorough --scripts`.

| Folder | What it holds |
|-|-|
| tests/ | These tests use the package as a caller does. The modules in storage/ have their own tests beside them. |
| test/ | These programs check and time sequences of 20 million values. `stet test --scripts` runs them. |
| bench/ | This program prints the figures under Speed. Run `stet build bench/main.stet -o tmp/bench`, and then `tmp/bench`. |
| slow/ | importer.sh proves claims from a project that imports the package. It takes a minute or two, so run it by hand, with `sh slow/importer.sh`, after you change a claim or a proof. |

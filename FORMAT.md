# The format of a saved sequence
This is version 1. Every later release will load it. A change to anything here needs a new version.

## The frame
Numbers in the frame are unsigned, with the lowest byte first.

| Offset | Bytes | What it holds |
|-:|-:|-|
| 0 | 3 | `89 52 53`, in hex |
| 3 | 1 | The version, which is 1 |
| 4 | 6 | The size of the contents, n |
| 10 | 1 | The exclusive or of the size's six bytes |
| 11 | n | The contents |
| 11 + n | 4 | The CRC-32 of the 11 + n bytes before it, as in zlib, gzip and PNG |

The sequence ends at 15 + n. A reader checks the parts in this order, and the bytes are cut short if
they end before it finds one that's wrong. If any of the first three bytes is wrong, they aren't a saved
sequence. Another version is unknown, and may differ in all that follows. Any other fault is damage.

## The contents
A *varint* is an unsigned LEB128 number of up to 64 bits: seven bits in each byte, lowest first, with
the top bit set in each byte but the last. It takes as few bytes as it can.

The contents are three things, end to end:
1. The number of partitions, as a varint. An empty sequence has none.
2. A description of each partition, in order:
   - Its form, in one byte: 0 for a run, 1 for a bitmap, or 2 + w for Elias-Fano with w low bits, where
     w is from 0 to 63.
   - Its count of values, as a varint. That's at least 1, and at most 1,024 unless it's a run.
   - Its first value v, as a varint: 2v if v isn't negative, and otherwise -2v - 1.
3. The bits of all the partitions, in order and with no gaps. Bit i is bit i mod 8 of byte i / 8,
   counting from the lowest. The last byte is filled up with zeros.

A value's *offset* is how far it is above its partition's first, and its *rank* is its index in the
partition. Both start at 0. A partition's *span* is its last offset.

| Form | Its bits | How many |
|-|-|-|
| Run | None, since each offset is its rank. | 0 |
| Bitmap | Bit i is a one if i is among the offsets. | span + 1 |
| Elias-Fano | The low w bits of each offset in turn, lowest first. Then the *marks*, where each value has a one at (offset >> w) + rank, and the rest are zeros. | count × (w + 1) + (span >> w) |

A bitmap or the marks end with their count-th one, and the next partition's bits start right after it.

## What else has to hold
Contents are damaged if they break a rule above or any of these, so partitions have only one encoding.
- The values are signed 64-bit integers that never decrease, within a partition or between two.
- There are at most 2^56 values.
- Each partition has its smallest form. It's a run if its values are consecutive, as a single value is.
  Otherwise take the least w for which span >> w is at most 2 × count. It's a bitmap if it has no repeat
  and that takes no more bits than Elias-Fano with this w, and else it's Elias-Fano with this w.
- A run isn't followed by another that starts just one above its last value, since those are one run.
- Nothing follows the byte that has the last bit.

A writer may cut the values into partitions wherever it likes.

## An example
The values 0, 40, 40, 95 and 4096 are one Elias-Fano partition with 9 low bits, in 27 bytes.

| Bytes | What they are |
|-|-|
| `89 52 53` `01` | A saved sequence, in version 1 |
| `0c 00 00 00 00 00` `0c` | 12 bytes of contents, and the check of that size |
| `01` | One partition |
| `0b` `05` `00` | Elias-Fano with w = 9, five values, and the first is 0 |
| `00 50 a0 f8 02 e0 01 02` | The low bits 0, 40, 40, 95 and 0, the marks 1111000000001, and six zeros |
| `18 fb c6 9c` | The CRC-32 |

# The format of a saved sequence
This is version 1. Every later release will load it. A change to anything here needs a new version.

## The frame
Numbers in the frame are unsigned, with the lowest byte first.

| Offset | Bytes | What it holds |
|-:|-:|-|
| 0 | 3 | `89 52 53`, in hex |
| 3 | 1 | The version, which is 1 |
| 4 | 6 | The size of the contents, n |
| 10 | 1 | The exclusive or of the size's six bytes |
| 11 | n | The contents |
| 11 + n | 4 | The CRC-32 of the 11 + n bytes before it, as in zlib, gzip and PNG |

The sequence ends at 15 + n. A reader checks the parts in this order, and the bytes are cut short if
they end before it finds one that's wrong. If any of the first three bytes is wrong, they aren't a saved
sequence. Another version is unknown, and may differ in all that follows. Any other fault is damage.

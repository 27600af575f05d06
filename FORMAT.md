# The format of the bytes

This is format 1. Later releases must still read it, so any change to what's here needs a new number.

Numbers are unsigned and little-endian, on every machine. A word is a number of 8 bytes.

## The frame
| Bytes | What they hold |
|-:|-|
| 4 | `LANE`, in ASCII |
| 2 | The kind: 1 for a list of clocks, or 2 for a summary |
| 2 | The format's number, which is 1 |
| 8 | How many bytes there are in all, from `LANE` to the end of the checksum |
| Any | The body |
| 4 | The CRC-32C of all the bytes before it |

The first 8 bytes will mean the same in every format. The checksum catches accidents, and not forgeries.

# The format of the bytes

This is format 1. Later releases must still read it, so any change to what's here needs a new number.

Numbers are unsigned and little-endian, on every machine. A word is a number of 8 bytes.

## The frame
| Bytes | What they hold |
|-:|-|
| 4 | `LANE`, in ASCII |
| 2 | The kind: 1 for a list of clocks, or 2 for a summary |
| 2 | The format's number, which is 1 |
| 8 | How many bytes there are in all, from `LANE` to the end of the checksum |
| Any | The body |
| 4 | The CRC-32C of all the bytes before it |

The first 8 bytes will mean the same in every format. The checksum catches accidents, and not forgeries.

## A list of clocks
The body is all words.

| Words | What they hold |
|-:|-|
| 1 | `bits`, the width of a lane: 2 to 10, 12, 16, 21, 32 or 64 |
| 1 | `copies`, the number of copies |
| 1 | The number of clocks |
| `copies` | Each copy's base, which is at most 2^64 - 2^(`bits` - 1) |
| A row for each clock | The clocks, in order |
| The rest | The unpacked clocks, each of which is `copies` counters |

A word has `lanes` = 64 / `bits` lanes, rounded down. A row has `copies` / `lanes` words, rounded up, and at least one.

In a packed row, copy `i` has lane `i % lanes` of word `i / lanes`, and lane 0 has a word's lowest bits. The copy's counter is its base plus the number in that lane. The top bit of each lane is 0, and so is any bit that isn't in a copy's lane.

In any other row, the top bit of every word is 1. The rest of its first word is the number of its unpacked clock, counting from 0. That's higher than the number in any row before it.

## A summary
| Size | What it holds |
|-:|-|
| A word | How many records its store has |
| A word | `start`, the first record that it covers |
| A word | `end`, the record after the last that it covers. This is 2^56 if it covers them all. |
| A word | How many bytes the next part has |
| That many bytes | The body of a list of clocks, with the store's copies and a clock for each version |
| The rest | Each clock's record |

The first three words are at most 2^56. If `end` isn't past `start`, it covers no records.

The clocks are in order of record. To read their records, begin with a total of `start`, and add each byte to it in turn. After each byte but a 255, the total is the next clock's record. There's one for each clock, the last byte isn't 255, and each record is below both `end` and the store's number of records.

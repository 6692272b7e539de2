# Reviews

## 2027-01-07, at 93fce1d
One bug was found, and it's about time. No call gave a wrong answer.

### Bug: a set of low items can take minutes to unpack, where a wider item takes milliseconds
```stet
ids = radix.set(range(1, 10_000_000), 0, 5000)
number = ids.pack(:list(List.filled_by(5000, at => :int(at + 1))))  // The ids 1 to 5,000.
value = ids.unpack(number)
has_seven = ids.place().has(number, :int(7))
```
**What it did:** `pack` took 22 ms, but `unpack` took 53 s, and `has` took 50 s more. The answers
were right.

**What's right:** well under a second. With `range(1, 13_000_000)`, the same value has a longer
number, and `unpack` and `has` each take 28 ms. The input is an ordinary one: ids that are handed
out from 1, in a range that leaves room to grow. README.md warns that a sparse set's time grows with
up to the cube of its size, but here the size stays the same, and the narrower range is the slow
one. It also says that an item "costs only by its bits, and not by its count".

These are all `set(range(1, highest), 0, size)`, timed with other jobs running:

| Items | `highest` | `pack` | `unpack` |
|-|-:|-:|-:|
| 1 to 10,000 | 10,000 | 13 ms | 16 ms |
| 1 to 10,000 | 1,000,000 | 65 ms | 9 s |
| 1 to 10,000 | 10,000,000 | 0.1 s | 131 s |
| 1 to 10,000 | 50,000,000 | | The round trip was stopped after 520 s |
| 1 to 10,000 | 51,000,000 | 0.1 s | 0.1 s |
| 20,000 random ones below 40,000 | 10,000,000 | 0.5 s | 215 s |
| 20,000 random ones below 40,000 | 1,000,000,000 | 0.6 s | 0.8 s |

### For the owner to decide
README.md names each of these gaps, but they could still hurt a user.
- **Is a minute acceptable for a sparse set of 10,000?** Random 32-bit ids take 31 s to pack and
  39 s to unpack, where a list or an arrangement of them takes under 0.3 s. Random 63-bit ids take
  63 s and 72 s. The 10,000 ids in a row from 2^62 pack in 0.9 s, but unpack in 109 s.
- **Should a size that's far too large be refused?** A caller might write one to mean "no limit".
  Describing `list(flag(), 0, 2^56)` was stopped after 10 minutes, when it held 4.5 GB. Unpacking
  the one value of `list(record([]), 2^56, 2^56)` ends the program, out of memory. Describing
  `set(range(1, 1_000_000), 0, 1_000_000)` takes 114 s, even if it will only ever hold three items.

### What was tried
- About 135,000 calls on 4,700 random shapes, from a separate project, compared with a Python model
  that was written from README.md's orders. They covered counts, both sizes, `pack`, `unpack`,
  `put_in_order`, words and bytes, `get`, `replace`, `has`, `add` and `remove`. The shapes had every
  kind of part, bounds at both ends of Int, counts around 2^64, and empty or look-alike names.
- 3,000 shuffled lists of up to 1,500 ranges, for which overlap is reported, and for the integers
  just outside a range.
- Bad shapes, values with several faults, parts with just one value, and lists nested 20,000 deep.
- Reports with odd names and control characters, with counts on both sides of a trillion, and for a
  list of four million bytes.
- The times of large sets, changing one thing at a time: the size, the range or the items' spacing.

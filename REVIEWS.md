# Reviews

## 2027-01-07, at 93fce1d
One bug was found, and it's about time. No call gave a wrong answer.

### Bug: a set of low items can take minutes to unpack, where a wider item takes milliseconds
```stet
ids = radix.set(range(1, 10_000_000), 0, 5000)
number = ids.pack(:list(List.filled_by(5000, at => :int(at + 1))))  // The ids 1 to 5,000.
value = ids.unpack(number)
has_seven = ids.place().has(number, :int(7))
```
**What it did:** `pack` took 22 ms, but `unpack` took 53 s, and `has` took 50 s more. The answers
were right.

**What's right:** well under a second. With `range(1, 13_000_000)`, the same value has a longer
number, and `unpack` and `has` each take 28 ms. The input is an ordinary one: ids that are handed
out from 1, in a range that leaves room to grow. README.md warns that a sparse set's time grows with
up to the cube of its size, but here the size stays the same, and the narrower range is the slow
one. It also says that an item "costs only by its bits, and not by its count".

These are all `set(range(1, highest), 0, size)`, timed with other jobs running:

| Items | `highest` | `pack` | `unpack` |
|-|-:|-:|-:|
| 1 to 10,000 | 10,000 | 13 ms | 16 ms |
| 1 to 10,000 | 1,000,000 | 65 ms | 9 s |
| 1 to 10,000 | 10,000,000 | 0.1 s | 131 s |
| 1 to 10,000 | 50,000,000 | | The round trip was stopped after 520 s |
| 1 to 10,000 | 51,000,000 | 0.1 s | 0.1 s |
| 20,000 random ones below 40,000 | 10,000,000 | 0.5 s | 215 s |
| 20,000 random ones below 40,000 | 1,000,000,000 | 0.6 s | 0.8 s |

### For the owner to decide
README.md names each of these gaps, but they could still hurt a user.
- **Is a minute acceptable for a sparse set of 10,000?** Random 32-bit ids take 31 s to pack and
  39 s to unpack, where a list or an arrangement of them takes under 0.3 s. Random 63-bit ids take
  63 s and 72 s. The 10,000 ids in a row from 2^62 pack in 0.9 s, but unpack in 109 s.
- **Should a size that's far too large be refused?** A caller might write one to mean "no limit".
  Describing `list(flag(), 0, 2^56)` was stopped after 10 minutes, when it held 4.5 GB. Unpacking
  the one value of `list(record([]), 2^56, 2^56)` ends the program, out of memory. Describing
  `set(range(1, 1_000_000), 0, 1_000_000)` takes 114 s, even if it will only ever hold three items.

### What was tried
- About 135,000 calls on 4,700 random shapes, from a separate project, compared with a Python model
  that was written from README.md's orders. They covered counts, both sizes, `pack`, `unpack`,
  `put_in_order`, words and bytes, `get`, `replace`, `has`, `add` and `remove`. The shapes had every
  kind of part, bounds at both ends of Int, counts around 2^64, and empty or look-alike names.
- 3,000 shuffled lists of up to 1,500 ranges, for which overlap is reported, and for the integers
  just outside a range.
- Bad shapes, values with several faults, parts with just one value, and lists nested 20,000 deep.
- Reports with odd names and control characters, with counts on both sides of a trillion, and for a
  list of four million bytes.
- The times of large sets, changing one thing at a time: the size, the range or the items' spacing.

## 2027-01-07, at 582a104
This second review looked where the first one didn't. It found two bugs, both in what a report
costs. No call gave a wrong answer. The code hasn't changed, so the bug above is still open.

### Bug: a report of 100 rows takes 2.7 GB, because of rows that it leaves out
```stet
body = radix.list(range(0, 255), 0, 262_144)
service = radix.choice(List.filled_by(100, at => case("m{at}", body)))
api = radix.choice(List.filled_by(100, at => case("s{at}", service)))
report = api.report()  // It lists the 100 services, and leaves out their messages.
```
**What it did:** the program's peak memory was 104 MB without the last line, and 2,669 MB with it.
With a body of up to 65,535 bytes, it was 26 MB and 672 MB.

**What's right:** about 130 MB at most, since the 100 listed counts come to 26 MB. Rule 7 in
NOTES.md says that a report's time and memory "don't grow with the rows that it leaves out", and so
does README.md. But if the first 99 messages hold a single byte in place of `body`, the report lists
the same 100 rows, with counts just 7 bits shorter, and the peak is 108 MB.

### Bug: a report that's made in 0.1 s takes minutes to print
```stet
body = radix.list(range(0, 255), 0, 1_000_000)
message = radix.record([field("id", range(0, 999)), field("body", body)])
report = radix.choice(List.filled_by(100, at => case("m{at}", message))).report()
text = "{report}"
```
**What it did:** describing the shape took 0.2 s and `report()` took 0.1 s, but the last line took
165 s, for 400 rows and 30 KB of text. With 30 cases it took 36 s. With 1,000 cases and a body of up
to 65,535 bytes, it took 25 s. These were timed with other jobs running.

**What's right:** a second or so. The table shows only three digits of each long count, and the
report already holds every figure. A report is how a user finds out whether a shape is worth
packing, and README.md gives no warning that printing one costs a thousand times as much as making
it.

### For the owner to decide
- **Should finding every field of a wide record be quicker?** README.md says that a very wide
  shape's time grows with the square of its size. Calling `shape.field(name)` once for each field
  grows with the cube. With fields of `range(1, 4_000_000_000)`, that takes 1.3 s for 2,500 fields,
  10 s for 5,000 and 98 s for 10,000. Describing and packing that record takes 0.06 s, and finding
  every item of a list of the same size takes 3.5 s.
- **Should labels add to a report's time?** They have no rows, but `report()` takes 57 s on a record
  of 10,000 fields that share one choice of a million labels. For 1,000 fields and 100,000 labels,
  it takes 0.3 s.
- **Should the order of a choice's cases change its memory so much?** A case that holds up to 65,535
  bytes, followed by 10,000 labels, takes 648 MB to describe. With that case last, it takes 3 MB. A
  user can't reorder the cases once numbers are stored.
- **Should README.md say that a shape can't be a `const`?** The compiler refuses one, with an error
  about `Frozen`, which the user never wrote.

### What was tried
All of it ran from separate projects that had added the package.
- **Old versions.** 5,000 random shapes gave the same counts, sizes, reports, values, words, bytes
  and mismatches today as at 1af2345, 187f85b and 4972d70. So did 5,000 more at 4972d70, drawn with
  sets and arrangements too, some of them bad shapes.
- **Very wide numbers.** 14 lists, sets and arrangements of up to 157,500 bits agreed with Python's
  integers, in their counts, their reports' figures, and the values, decimals and bytes of 97
  numbers. Those were the first and the last, both sides of the top bit, both sides of the step to
  the longest size, and a random one.
- **Other targets.** 1,500 of the random shapes printed the same from a native build, from
  JavaScript and from WebAssembly. A program that uses the package passes `stet release`.
- **Sharing.** 64 tasks used one shape and its places for 3 million calls of `add` and `remove`.
  Wide numbers worked as a Map's keys, and values as a Set's items.
- **Costs.** Time and memory for making and printing reports, for finding places, and for wide
  records, lists and choices.

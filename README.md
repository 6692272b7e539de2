# radix

radix is a Stet package that packs a structured value into a single number, in the fewest bits that
can hold it. It suits small data that you store or send a lot of, such as saved games, ids and
messages.

You describe the values that you have, from ranges, choices, optional parts, records, lists and
sets. The package counts them and gives each one a number, so no field wastes a fraction of a bit.
Three fields with five values each take nine bits apart, but have only 125 combinations, which fit
in seven. You can also read or replace one field of a number without unpacking the rest.

It's proved that every valid value has exactly one number, that the packed size is the least
possible, and that replacing one field leaves the others alone. The words of errors, the contents of
a report's rows and all timings are only tested. [What's proved](#whats-proved) has the details.

## Getting started
In your own project, run `stet add DIR local/radix`, where DIR is this folder. Then put this in
src/main.stet, and run `stet run`. It packs a restaurant review into one byte, changes one of its
scores and prints a report of its size.

```stet
import local/radix { Shape, field, range }

fn review_shape() -> Shape {
  five = range(1, 5)
  radix.record([field("food", five), field("service", five), field("price", five)])
}

fn main() {
  review = review_shape()
  number = review.pack(:record([:int(4), :int(2), :int(5)]))
  save = review.to_bytes(number)  // This is one byte, which holds 108.

  service = review.field("service")
  revised = service.replace(review.from_bytes(save), :int(3))
  Console.print("{review.unpack(revised)}\n\n{review.report()}")
}
```
```text
record([int(4), int(3), int(5)])

part     shape        values  bits  as bit fields
food     1 to 5            5  2.32              3
service  1 to 5            5  2.32              3
price    1 to 5            5  2.32              3
total    record of 3     125  6.97              9

Packed, it takes 7 bits. As bit fields, it takes 9.
```

A `Shape` describes a set of values, and a `Value` is one of them. `pack` turns a value into its
`Number`, or fails if the value doesn't fit, and `unpack` turns it back. A `Place`, such as
`service` here, says where one part lies in any number of its shape.

For a larger example, with options, choices and lists, run `stet run demo/main.stet` in this folder.

There are three things to know before you rely on it.
- **A shape can't be a `const`.** Shapes share their parts, so the compiler refuses one with "A
  constant can't hold a Frozen". Write a function that returns the shape, as `review_shape` does.
  Each call counts the values again, so call it once, and pass the shape around or keep it in a
  record of your own. The same goes for a `Place`.
- **The order of the numbers is a file format.** A number that you store today, as it is or as words
  or bytes, will read as the same value of the same shape in every later version of this package.
- **A number doesn't say which shape it's for.** If you change a shape, stored numbers may read as
  other values, so unpack them with the old shape and pack them with the new one.

## Shapes and values
Shapes nest freely, and bounds include both ends. A value's number is its position in the order that
this table gives, counting from 0.

| Shape | Its values | Their order |
|-|-|-|
| `range(low, high)` | `:int(n)` | Lowest first |
| `ranges([(low, high), …])` | `:int(n)`, in any of the ranges | Range by range as listed, and lowest first within each |
| `flag()` | `:flag(false)`, `:flag(true)` | False first |
| `optional(inner)` | `:absent`, `:present(value)` | Absent first |
| `record([field(name, shape), …])` | `:record([value, …])`, in the fields' order | The first field changes fastest |
| `choice([label(name), case(name, shape), …])` | `:label(name)`, `:case(name, value)` | Case by case |
| `labels([name, …])` | `:label(name)` | As listed |
| `list(item, min_size, max_size)` | `:list([value, …])` | Shortest first, and then the first item changes fastest |
| `arrangement(item, min_size, max_size)` | `:list([value, …])`, with no item twice | As in the plain list |
| `set(item, min_size, max_size)` | `:list([value, …])`, with no item twice, and in the order of the items' numbers | As in the plain list |

Reversed bounds, a choice with no cases and a repeated name fail with `BadShape`. So do an empty
list of ranges, ranges that overlap, and a set or an arrangement whose `max_size` is above its
item's count. Sizes have the type `Size`, so passing a negative Int panics.

## Calls
| Call | What it does |
|-|-|
| `shape.count`, `shape.bits()` | Gives how many values there are, and the packed size |
| `shape.bit_field_bits()` | Returns the size as ordinary bit fields, which is a report's total |
| `shape.pack(value)` | Returns the value's `Number`, or fails with a `Mismatch` that says where it doesn't fit |
| `shape.unpack(number)` | Returns the value |
| `shape.put_in_order(value)` | Returns the value with every set in order, at any depth, or fails with a `Mismatch` if that wouldn't fit. It never drops a repeat |
| `shape.to_words(number)`, `shape.to_bytes(number)` | Writes `shape.word_count()` u64s or `shape.byte_count()` bytes, lowest first |
| `shape.from_words(words)`, `shape.from_bytes(bytes)` | Reads those back, or fails with `WrongLength` |
| `shape.field(name)`, `shape.place()` | Returns the `Place` of a field, or of the whole value |
| `place.field(name)`, `.item(index)`, `.case(name)`, `.inner()` | Goes into a record, a list, a case or an optional part, or fails with `NoSuchPart` |
| `place.get(number)` | Reads one part without unpacking the rest. It's none if this value lacks the part, as when its list is too short |
| `place.replace(number, value)` | Returns the number with one part replaced. It fails with `Missing` if this value lacks the part, so to add one, replace the list, choice or optional part around it |
| `place.has(number, item)` | Returns whether the set or arrangement there has the item |
| `place.add(number, item)` | Returns the number with the item added, in its order in a set, and last in an arrangement |
| `place.remove(number, item)` | Returns the number without the item. The others keep their order |
| `shape.report()` | Returns rows for the shape and its parts, which print as the table above |

Each of these that takes or reads a number fails with `TooLarge` unless it's below the count. A
`Number` has any size. Convert it with `Number(word)`, `to_u64()`, `Number.from_nat(nat)` and
`to_nat()`.

## Several ranges
A web status, `ranges([(200, 206), (300, 308), (400, 417), (500, 505)])`, has 40 values and takes 6
bits. Packing 250 fails with a `Mismatch` whose problem is `:in_no_range(250)`. A report shows it as
`4 ranges`, and as bit fields it takes the 9 bits that 200 to 505 would. Given just one range,
`ranges` returns that plain range.

The ranges can be listed in any order, but that order sets the numbers. So it's also the order of a
set of them: in a set of `ranges([(99, 99), (1, 5)])`, 99 comes before 1.

## Sets and arrangements
A bridge hand takes 40 bits as a set, where a list takes 75, and it can't hold a card twice. A
shuffled deck takes 226 as an arrangement, where a list takes 297. This deals a card from a deck
into a hand:

```stet
import local/radix { Value, field, range }

fn main() {
  card = range(0, 51)
  game = radix.record([
    field("deck", radix.arrangement(card, 0, 52)),
    field("hand", radix.set(card, 0, 13)),
  ])
  (deck, hand) = (game.field("deck"), game.field("hand"))

  // Hands aren't dealt sorted, so put this one in order before it's packed.
  start = Value.record([:list([:int(8), :int(51), :int(20)]), :list([:int(33), :int(4)])])
  var number = game.pack(game.put_in_order(start))

  if deck.get(number) is some(:list(cards)) and cards.last() is some(top) {
    number = hand.add(deck.remove(number, top), top)
  }

  Console.print("{game.unpack(number)}\nHolds card 20: {hand.has(number, :int(20))}")
  Console.print("\n{game.report()}")
}
```
```text
record([list([int(8), int(51)]), list([int(4), int(20), int(33)])])
Holds card 20: true

part    shape                            values    bits  as bit fields
deck    arrangement of 0 to 52          2.19e68  227.02            318
deck[]  0 to 51                              52    5.70              6
hand    set of 0 to 13          922,205,369,324   39.75             52
hand[]  0 to 51                              52    5.70              6
total   record of 2                     2.02e80  266.77            370

Packed, it takes 267 bits. As bit fields, it takes 370.
```

`pack` refuses a wrong size or an item that doesn't fit, as it does for a list. Failing those, the
`Mismatch`'s problem is `:repeated_item` or `:out_of_order`. In an arrangement, its path names the
last item that repeats an earlier one. In a set, it names the last that isn't above the one just
before, which is a repeat if they're equal.

A whole set or arrangement is read and replaced like any other part, but its items have no places,
so `.item(index)` fails with `NoSuchPart`. Use `has`, `add` and `remove`, which fail with the first
of these that applies:
1. `NoSuchPart`, if the place is any other kind of part, even a plain list.
2. `TooLarge`, if the number isn't below the count.
3. `Missing`, if this value lacks the set or arrangement.
4. `Mismatch`, for an item that doesn't fit, for adding one that's there (`:repeated_item`), for
   removing one that isn't (`:no_such_item`) or for going outside the sizes (`:wrong_size`).

## Reports
In a report, "bits" is the base-2 logarithm of a part's count, so a record's is the sum of its
fields'. "As bit fields" rounds each range, flag, tag and list length up to whole bits. There, a
choice's cases share their room, and a list has room for its longest size. An arrangement takes what
the list would. So does a set, or one bit for each of its item's values if that's fewer.

`bit_field_bits` is an Int, and stops at the largest one. Only a shape whose longest value no memory
could hold goes past that, such as a huge list of full sets. A report prints the true size, which
each row has as the `Number` `exact_bit_field_bits`.

Each field, each case that holds a value and the item of each list, set or arrangement is a part
with a row. The whole shape's own parts are at level 1, the parts inside those are at level 2, and
so on. An optional part adds no level. A shape that's used in several places has its parts listed in
each.

A report lists whole levels, from level 1 down, and as many as fit in 10,000 rows, not counting the
total. Level 1 is always listed, however many rows it has. A row's figures, and the totals, count
everything inside that part, listed or not.

`report.levels` is how many levels are listed, and `report.has_unlisted_parts` says whether any part
was left out. If one was, the printed report ends with a line such as
`Parts more than 6 levels deep aren't listed.`

## What's proved
The rules below are proved for every shape, in each call that returns or fails. The proofs rely on
what Stet claims about its `big` package and about sorting.
- Each kind of shape has just the values that the table in "Shapes and values" gives it, and only
  the bad shapes listed there are refused. Fields and cases keep their names and their order.
- `pack` accepts exactly the values that the shape describes. Each gets a number below the count,
  and unpacking that gives the value back, so no two share a number.
- Every number below the count unpacks to a valid value, which packs to the same number. Any other
  number is refused.
- An integer that's in none of a shape's ranges is never packed, and no number unpacks to it.
- The packed size is the fewest bits that can hold the count.
- A number that's written as words or bytes takes the fewest that hold those bits, and reads back
  unchanged. Reading fails with `WrongLength` if there are more or fewer, and otherwise only with
  `TooLarge`, for a number that isn't below the count.
- `shape.field(name)` succeeds just when the shape is a record with that field. Its place reads and
  replaces the field that was given that name, and no other.
- `get` returns the part that the unpacked value has there, or none if it has no such part.
- `replace` accepts any valid part in place of one that's there. The result has the new part, and
  all the others are unchanged. It refuses anything else, with `TooLarge`, `Missing` or `Mismatch`.
- No number unpacks to a set or an arrangement with a repeat, and a set of given items has just one
  number.
- `put_in_order` returns a valid value that differs from the given one only in the order of its
  sets. It fails only if there's no such value.
- `has` says whether the unpacked value has the item. `add` and `remove` return a number whose value
  has or lacks that item, with the other items in the same order, and every other part unchanged. An
  arrangement's new item is its last. Each fails in just the cases listed in "Sets and
  arrangements", and with the first of the four errors that applies.
- A report's packed size is the shape's, and is never more than its total as bit fields.
- A report lists as many levels as fit in 10,000 rows, and always level 1. It has as many rows as
  those levels have parts, and `has_unlisted_parts` is true exactly when there are deeper ones.
  What's in each row is only tested.
- Describing a shape, finding a part's place, `pack`, `unpack`, `put_in_order`, `get`, `replace`,
  `has`, `add`, `remove` and the four calls that write and read words and bytes always end, and
  don't panic, given enough memory and stack. The same goes for making and printing a report, and no
  depth of shape runs `report` out of stack. But passing a negative Int as a size does panic, and
  nothing is proved about how long a call takes.

Two things are proved only against a formula, and it's tested that the formula says what this page
does. The tests use a plain model (model.tests) on generated shapes.
- **The order of the numbers** has its formula in packing.stet, and in the files for ranges,
  choices, selections, sets and arrangements. The model lists every value of a small shape, and
  counts them for a large one. That `labels` numbers its names as they're listed is proved outright.
- **The size as bit fields** has its formula in bit_fields.stet. The model works out how many bits
  each value would fill, and takes the most.

## What's only tested
- Where a call fails, only the type of its error is proved. Tests check what it holds and says, such
  as a `Mismatch`'s path and problem, or which `BadShape` it is.
- Tests compare the order, paths and figures of a report's rows with the model's, and check the text
  that it prints. They compare a long count's first digits with its full decimal.
- Three stored numbers, which between them use every kind of shape, must still read as the same
  values.
- Tests check how a `Value` and a `Number` print, and run the examples on this page in a new
  project.
- Scripts check that a million ranges, finding the fields of a wide record, and some large sets and
  arrangements are quick, such as 1,000 items from 2^64 or a set of 0 to 20,000 from 20,000. A long
  stretch of unused values mustn't cost by its length. A set of many thousand scattered items can
  still take minutes.
- Tests check that a report is quick however many rows it leaves out, on shapes with 2^64 paths and
  with 400 million parts in one level, and that their size adds nothing to its memory. Labels
  mustn't slow a report, and one with very long counts must print quickly.

## Speed and size
These times are from bench/main.stet, on one core, with five values for each field.

| Shape | `pack` | `unpack` | `get` | `replace` |
|-|-:|-:|-:|-:|
| 3 fields, in one word | 26 ns | 42 ns | 22 ns | 30 ns |
| 25 fields, in one word | 140 ns | 210 ns | 23 ns | 32 ns |
| 1,000 fields, in 37 words | 9 µs | 18 µs | 0.9 µs | 1 µs |
| A list of 100,000, in 3,629 words | 10 ms | 44 ms | 1 ms | 1 ms |

The package sets no limits on a shape, not even on a list's size. For a very wide one, the time
grows with the square of its size. A million items of five values each unpack in 4 seconds, and a
million bytes in about a minute. A list's count is worked out in full when it's described, so a
maximum in the billions can exhaust memory. If shapes come from outside your program, limit their
sizes and depth first. Each case of a choice keeps the count of those before it, so a very large
case takes more memory the earlier it comes.

Finding a place multiplies the counts that come before it, so find it once and keep it. Finding
every item of a list of 5,000 32-bit integers takes 0.6 s, and 3.5 s for 10,000. Finding every field
of such a record takes about as long, or three to four times as long if their counts differ.

Several ranges are sorted once, when they're described, and then `pack` and `unpack` each do a
binary search. That takes about 15 ns for 4 ranges, and 50 ns for 10,000.

A set or an arrangement costs more than a list. `has` unpacks all of it, and `add` and `remove` pack
it again too. The first five rows here are from bench/main.stet, and the rest are the slowest of
several values, timed by hand.

| Shape | Bits | `pack` | `unpack` |
|-|-:|-:|-:|
| A set of 13 from 52 | 40 | 1 µs | 1.3 µs |
| An arrangement of 52 from 52 | 226 | 4 µs | 3 µs |
| A set of 0 to 1,000 from 1,000 | 1,000 | 0.2 ms | 0.2 ms |
| An arrangement of 1,000 from 1,000 | 8,530 | 0.1 ms | 0.1 ms |
| A set of 100 from 2^64 | 5,876 | 0.5 ms | 0.9 ms |
| A set of 1,000 from 2^64 | 55,471 | 0.2 s | 0.3 s |
| A set of 3,000 from 2^64 | 161,669 | 2 s | 4 s |
| A set of 100 from 2^8,000 | 799,476 | 0.5 s | 2 s |
| A set of 10,000 from a million | 80,786 | 4 s | 7 s |
| A set of 0 to 100,000 from 100,000 | 100,000 | 1 s | 1 s |
| An arrangement of 100,000 from 100,000 | 1,516,705 | 4 s | 5 s |

An arrangement's time grows with the square of its size, and so does that of a set that holds a good
share of its item's values. For a set that's scattered thinly over them, it grows with up to the
cube, and 10,000 random 32-bit ids take half a minute each way. A long stretch of unused values is
crossed in one jump, whatever its length, so it's the number of such gaps that counts. From a range
of ten million, 5,000 ids in a row unpack in 0.05 s, wherever they start. An item with very many
values costs only by its bits, and not by its count. Describing either shape adds up the count of
each size that it allows, which takes a second for the set of 0 to 100,000.

A report's time and memory go with the rows that it lists, each of which holds its whole path and
its exact count. They don't grow with the rows that it leaves out, or with a choice's labels.
Printing works out only the first digits of a long count, so 400 rows with counts of up to a
megabyte print in 0.02 s. A count that's all but equal to three digits and then zeros, such as 10^n
or 10^n - 1, needs a power of ten of its own size, which at worst takes about as long as describing
it.

## Working on the package
`stet test` runs the tests, and `stet prove` proves the claims. `stet test --scripts` adds the
scripts in test/, which try the largest inputs. To time the calls, run `stet build bench/main.stet`
and then the program that it writes. NOTES.md has the rules that a change must keep.

| Files | What they hold |
|-|-|
| radix.stet | The module that users import, and the list of its parts |
| shapes.stet, values.stet | The calls that describe a shape, and what it means for a value to fit one |
| counting.stet, bit_fields.stet | The counts of records and lists, and every shape's size as bit fields |
| ranges.stet, choices.stet, selections.stet | Several ranges, choices, and what sets and arrangements share |
| packing.stet, unpacking.stet, ordering.stet, storage.stet | `pack`, `unpack`, `put_in_order`, and words and bytes |
| places.stet, members.stet | `get` and `replace`, and `has`, `add` and `remove` |
| report.stet, parts.stet, levels.stet, printing.stet | A report's rows, the parts that have them, how many levels it lists, and its table |
| number.stet, digits.stet, decimals.stet | Numbers of any size, their digits in mixed radixes, and their short form |
| sets.stet, arrangements.stet, binomials.stet | The arithmetic that numbers sets and arrangements |
| proved.stet, proofs/ | The laws about several calls, and the lemmas that the proofs use |
| model.tests, drawing.tests | The plain model, and the random shapes and values that it's tried on |
| helpers.tests, test/fixtures.stet, test/checks.stet | What the tests and the scripts share |

A function whose name begins with `compute_` is code that works out what a spec function defines, as
`compute_lists_count` does for `lists_count`. The two may look alike, and so may the model, but
they're kept apart so that one slip can't change both.

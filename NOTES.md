# Notes

## Open questions about the spec
None.

## Rules that must always hold
1. Every valid value has exactly one number, and every number below the count unpacks to the valid
   value that has it. So a set of given items has just one number, and no number unpacks to a set or
   an arrangement with a repeat.
2. A value that doesn't fit its shape, such as an integer in a gap between its ranges, is refused.
   So is a number that isn't below the count. Neither is ever packed or read as something else.
3. The packed size is the fewest bits that can hold the count.
4. The order of the numbers is a file format. A number that's stored today reads as the same value
   in every later version.
5. Reading one part from the number gives what unpacking the whole value would.
6. Replacing a part, or adding or removing an item, changes only that. Every other part and item
   stays as it was.
7. Putting a value in order changes only the order of its sets' items, and never drops a repeat.
8. Any shape that can be described has a report, in time and memory that go with the rows that it
   lists. It says that parts were left out exactly when some were, and every row that it lists is as
   it would be in the full report.

## Other rules
- A range's bounds are Ints, so the widest range has 2^64 values.
- Ranges that only touch, such as 1 to 5 and 6 to 9, are accepted, and a report counts them as two.
- With two or more ranges, an integer below or above them all is the same mismatch as one in a gap.
- A shape with one value takes no bits, words or bytes.
- Any text can be a name. Paths in errors and reports are for people, and are never parsed.
- A description with several faults is refused for the first bounds or sizes that are reversed,
  ahead of a size that's too large or an overlap. An overlap is reported by the lowest integer that
  two ranges share.
- A call with several faults fails with the first of `NoSuchPart`, `WrongLength`, `TooLarge`,
  `Missing` and `Mismatch` that applies. In `has`, `add` and `remove`, an item that doesn't fit is
  the first mismatch, then one that's already there or isn't there, and then the result's size.
- A `Mismatch` gives its path in the value that was passed, as it was passed: the new part for
  `replace`, the item for `has`, `add` and `remove`, and the unsorted value for `put_in_order`. If
  several parts of a record or a list don't fit, it names the last. For a repeat in a set,
  `put_in_order` names the last item that repeats an earlier one.
- `has`, `add` and `remove` don't put their item in order, so one that holds an unsorted set is
  refused.
- A label has no row, so it never makes a level or counts as left out. A report with no rows has 0
  levels.
- A report cuts a count of a trillion or more to its first three digits, as in 1.84e19. They're its
  true digits, and are never rounded.
- A report writes a number of ranges or fields without commas, as in "10000 ranges", and its number
  of levels with them, as in "10,000 levels".

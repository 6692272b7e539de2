# Notes

## Open questions about the spec
- Should `bit_field_bits` become a `Number`? A full set has one value but takes bits as bit fields,
  so a shape can now take 2^63 or more, and it still has to have a report. To keep callers' code
  working, `bit_field_bits` is still an Int, which stops at the largest. A report prints the true
  size, and each row has it as `exact_bit_field_bits`.

## Rules that must always hold
1. Every valid value has exactly one number, and unpacking that number gives the value back.
2. Every number below the count unpacks to a valid value, and packs back to the same number.
3. A value that doesn't fit its shape, or a number that isn't below the count, is refused. It's
   never packed or read as something else.
4. The packed size is the fewest bits that can hold the count.
5. Reading one field from the number gives what unpacking the whole value would.
6. Replacing one field changes that field, and leaves all the others as they were.
7. Any shape that can be described has a report, in time and memory that don't grow with the rows
   that it leaves out.
8. A report says that parts were left out exactly when some were, and every row that it lists is as
   it would be in the full report.
9. The order of the numbers is a file format. A number that's stored today reads as the same value
   in every later version.
10. No number unpacks to a set or an arrangement with a repeat, and a set of given items has just
    one number.
11. Adding or removing an item changes only that. The other items, and every other part, stay as
    they were.
12. Putting a value in order changes only the order of its sets' items, and never drops a repeat.

## Other rules
- Lists have no size limit, and nor do sets and arrangements, but for their item's count. README.md
  says what a huge one costs.
- If a set's or an arrangement's sizes are both reversed and too large, it's refused as reversed.
- Replacing a missing part, such as an item past a list's end, fails, since making room for it would
  change more than that one field.
- A range's bounds are Ints, so the widest range has 2^64 values.
- A shape with one value takes no bits, words or bytes.
- Any text can be a name. Paths in errors and reports are for people, and are never parsed.
- If several parts of a record or a list don't fit, the `Mismatch` names the last of them.
- A `Mismatch` from `replace` gives its path from the replaced part, and not from the whole value.
- A `Mismatch` from `has`, `add` or `remove` gives its path from the item. An item that doesn't fit
  is reported first, then one that's already there or isn't there, and then the size that the result
  would have.
- `has`, `add` and `remove` don't put their item in order, so one that holds an unsorted set is
  refused.
- A `Mismatch` from `put_in_order` gives its path in the value as it was given. For a repeat in a
  set, that's the last item that repeats an earlier one.
- If a call has several faults, it fails with the first of `NoSuchPart`, `WrongLength`, `TooLarge`,
  `Missing` and `Mismatch` that applies.
- A report cuts a count of a trillion or more to its first three digits, as in 1.84e19.
- A label has no row, so it never makes a level or counts as left out. A report with no rows has 0
  levels.
- A report's last line writes its number of levels with commas, as in "10,000 levels".

# Notes

## Open questions about the spec
None.

## Rules that must always hold
1. Every valid value has exactly one number, and unpacking that number gives the value back.
2. Every number below the count unpacks to a valid value, and packs back to the same number.
3. A value that doesn't fit its shape, or a number that isn't below the count, is refused. It's
   never packed or read as something else.
4. The packed size is the fewest bits that can hold the count.
5. Reading one field from the number gives what unpacking the whole value would.
6. Replacing one field changes that field, and leaves all the others as they were.
7. Any shape that can be described has a report, in time and memory that go with the rows that it
   lists, whatever it leaves out.
8. A report says that parts were left out exactly when some were, and every row that it lists is as
   it would be in the full report.
9. The order of the numbers is a file format. A number that's stored today reads as the same value
   in every later version.
10. No number unpacks to a set or an arrangement with a repeat, and a set of given items has just
    one number.
11. Adding or removing an item changes only that. The other items, and every other part, stay as
    they were.
12. Putting a value in order changes only the order of its sets' items, and never drops a repeat.
13. An integer in a gap between a shape's ranges is never packed, and no number unpacks to one.

## Other rules
- Lists have no size limit, and nor do sets and arrangements, but for their item's count. README.md
  says what a huge one costs.
- If a set's or an arrangement's sizes are both reversed and too large, it's refused as reversed.
- Replacing a missing part, such as an item past a list's end, fails, since making room for it would
  change more than that one field.
- A range's bounds are Ints, so the widest range has 2^64 values.
- Ranges that only touch, such as 1 to 5 and 6 to 9, are accepted, and a report counts them as two.
  It writes their number without commas, as in "10000 ranges", as it does a record's.
- Of several faults in a list of ranges, the first reversed range is reported. Failing that, an
  overlap is reported by the lowest integer that two ranges share.
- With two or more ranges, an integer below or above them all is the same mismatch as one in a gap.
- A shape with one value takes no bits, words or bytes.
- Any text can be a name. Paths in errors and reports are for people, and are never parsed.
- If several parts of a record or a list don't fit, the `Mismatch` names the last of them.
- A `Mismatch` from `replace` gives its path from the replaced part, and not from the whole value.
- A `Mismatch` from `has`, `add` or `remove` gives its path from the item. An item that doesn't fit
  is reported first, then one that's already there or isn't there, and then the size that the result
  would have.
- `has`, `add` and `remove` don't put their item in order, so one that holds an unsorted set is
  refused.
- A `Mismatch` from `put_in_order` gives its path in the value as it was given. For a repeat in a
  set, that's the last item that repeats an earlier one.
- If a call has several faults, it fails with the first of `NoSuchPart`, `WrongLength`, `TooLarge`,
  `Missing` and `Mismatch` that applies.
- A report cuts a count of a trillion or more to its first three digits, as in 1.84e19. They're
  its true digits, and are never rounded.
- A label has no row, so it never makes a level or counts as left out. A report with no rows has 0
  levels.
- A report's last line writes its number of levels with commas, as in "10,000 levels".

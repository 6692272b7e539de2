# Notes

## Open questions about the spec
- **Which number does a value get?** SPEC.md asks only that it has exactly one. We made the first
  field the lowest digit, as README.md describes. Users will store these numbers, so treat that
  order as a file format.

## Rules that must always hold
1. Every valid value has exactly one number, and unpacking that number gives the value back.
2. Every number below the count unpacks to a valid value, and packs back to the same number.
3. A value that doesn't fit its shape, or a number that isn't below the count, is refused. It's
   never packed or read as something else.
4. The packed size is the fewest bits that can hold the count.
5. Reading one field from the number gives what unpacking the whole value would.
6. Replacing one field changes that field, and leaves all the others as they were.

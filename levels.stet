// Chooses how many levels of parts a report lists. A shape's own parts are at level 1, and the
// parts inside those are at level 2.
part of radix

// A report lists as many whole levels as fit in this many rows, and always lists level 1.
const max_rows = 10_000

// Returns how many levels a report lists, and whether any part is deeper.
fn Shape.levels_to_list(self) -> (Size, Bool) {
  spec own = parts_of(@kind)

  claim own.size <= row_count(own, result.0) <= max(max_rows, own.size)
  claim result.0 == 0 or row_count(own, result.0 - 1) < row_count(own, result.0)
  claim if result.1 {
    row_count(own, result.0 + 1) > max(max_rows, row_count(own, result.0))
  } else {
    every levels: Int { row_count(own, levels) <= row_count(own, result.0) }
  }

  var level = @parts(), levels = 0, rows = 0
  while not level.is_empty() {
    invariant own.size <= rows + level.size <= max(max_rows, own.size)

    // Every row is either counted already, or is in `level` or below it.
    invariant every depth: Int {
      if depth >= levels {
        row_count(own, depth) == rows + row_count(level, depth - levels)
      } else {
        row_count(own, depth) <= rows
      }
    }

    decreases max(max_rows, own.size) - rows

    prove every depth: Int {
      if depth > 0 {
        row_count(level, depth) == level.size + row_count(parts_inside(level), depth - 1)
      }
    } by {
      if depth > 0 { rows_by_level(level, depth) }
    }

    levels += 1
    rows += level.size
    level = next_level(level, max(max_rows - rows, 0)) else return (levels, true)
  }

  (levels, false)
}

// The parts one level further down, or none if there are more than `room`. They're counted before
// any is copied, since each holds its name and its count, and a level that doesn't fit has no rows.
fn next_level(level: [Part], room: Size) -> List<Part>? {
  proved require room <= max_rows
  claim (result is none) == (parts_inside(level).size > room)
  claim if result is some(next) { identical(next, parts_inside(level)) }

  var size = 0
  for at, part in level {
    invariant size <= room and size == parts_inside(level[..at]).size

    size += part.shape.part_count()
    if size > room { return none }
  }

  level.flat_map(part => part.shape.parts())
}

// The claims above, and those in report.stet, are written in terms of this definition.

// How many rows it takes to list `levels` levels, of which `parts` is the first.
spec fn row_count(parts: [Part], levels: Int) -> Int {
  claim result >= 0
  decreases max(levels, 0)

  if levels <= 0 { return 0 }
  parts.sum(part => 1 + row_count(parts_of(part.shape.kind), levels - 1))
}

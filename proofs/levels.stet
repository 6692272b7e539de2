// Shows that counting a report's rows level by level gives the same answer as counting them part by
// part.
part of radix

// The level below `level`.
spec fn parts_inside(level: [Part]) -> [Part] { level.flat_map(part => parts_of(part.shape.kind)) }

spec fn pending_rows(pending: [PendingPart]) -> Int {
  claim result >= 0

  pending.sum(part => 1 + row_count(parts_of(part.shape.kind), part.levels_below))
}

proof fn rows_by_level(level: [Part], levels: Int) {
  require levels > 0

  claim row_count(level, levels) == level.size + row_count(parts_inside(level), levels - 1)

  if level.size > 0 { rows_by_level(level[..level.size - 1], levels) }
}

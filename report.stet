// Shows a shape's packed size beside that of ordinary bit fields, and what each part contributes.
part of radix

// A report lists as many whole levels as fit in this many rows, and always lists level 1.
const max_rows = 10_000

// `bits` is the packed size. `parts` lists each field, each case that holds a value and each list's
// item, followed by the parts inside it, down to level `levels`. The whole shape's own parts are at
// level 1. `has_unlisted_parts` says whether there are any deeper than those listed.
pub data Report {
  bits: Size,
  whole: ReportRow,
  parts: List<ReportRow>,
  levels: Size,
  has_unlisted_parts: Bool,
}

// `exact_bits` is the base-2 logarithm of the count, so a record's is the sum of its fields'. In a
// path, "[]" stands for any one item of a list, a set or an arrangement. `bit_field_bits` stops at
// the largest Int, and `exact_bit_field_bits` is the same size with no limit.
pub data ReportRow {
  path: Text,
  description: Text,
  count: Number,
  exact_bits: F64,
  bit_field_bits: Int,
  exact_bit_field_bits: Number,
}

pub fn Shape.report(self) -> Report {
  claim terminates
  claim never panics
  claim result.bits == @bits()
  claim result.whole.exact_bit_field_bits.value() == bit_field_bits_of(@kind)
  claim result.whole.bit_field_bits == min(bit_field_bits_of(@kind), Int.max_value())
  claim result.whole.count.value() == @count.value()

  // Packing never takes more room than bit fields do.
  claim result.bits <= result.whole.bit_field_bits

  spec own = parts_of(@kind)

  // However many paths there are through a shape, only its own parts can make a report long.
  claim result.parts.size <= max(10_000, own.size)

  // It lists whole levels, level 1 among them, and `levels` is the deepest one that has a row.
  claim result.parts.size == row_count(own, result.levels) and result.parts.size >= own.size
  claim result.levels == 0 or row_count(own, result.levels - 1) < result.parts.size

  // If it says that parts are left out, there's a next level and it doesn't fit. If not, no depth
  // has any more rows.
  claim if result.has_unlisted_parts {
    row_count(own, result.levels + 1) > max(10_000, result.parts.size)
  } else {
    every levels: Int { row_count(own, levels) <= result.parts.size }
  }

  proof packing_never_loses(self, @bits())
  (levels, has_unlisted_parts) = @levels_to_list()
  Report { bits: @bits(), whole: @row(""), parts: @part_rows(levels), levels, has_unlisted_parts }
}

fn Shape.row(self, take path: Text) -> ReportRow {
  ReportRow {
    path,
    description: @description(),
    count: @count,
    exact_bits: @count.log2(),
    bit_field_bits: @bit_field_bits(),
    exact_bit_field_bits: @exact_bit_field_bits,
  }
}

fn Shape.description(self) -> Text {
  var prefix = ""
  match @skip_optionals(() => prefix.add("optional ")) {
    :range(low, high) => prefix + bounds_text(low, high)
    :ranges(several) => "{prefix}{several.bounds.size} ranges"
    :flag => "{prefix}flag"
    :optional(_) => panic("optional parts were skipped")
    :record(fields) => "{prefix}record of {fields.size}"
    :choice(choice) => "{prefix}choice of {choice.cases.size}"
    :list(_, min_size, max_size) => "{prefix}list of {bounds_text(min_size, max_size)}"
    :selection(Selection { style, min_size, max_size, .. }) =>
      "{prefix}{style.name} of {bounds_text(min_size, max_size)}"
  }
}

// Returns how many levels a report lists, and whether any part is deeper.
fn Shape.levels_to_list(self) -> (Size, Bool) {
  spec own = parts_of(@kind)

  claim own.size <= row_count(own, result.0) <= max(max_rows, own.size)
  claim result.0 == 0 or row_count(own, result.0 - 1) < row_count(own, result.0)
  claim if result.1 {
    row_count(own, result.0 + 1) > max(max_rows, row_count(own, result.0))
  } else {
    every levels: Int { row_count(own, levels) <= row_count(own, result.0) }
  }

  var level = @parts(), levels = 0, rows = 0
  while not level.is_empty() {
    invariant own.size <= rows + level.size <= max(max_rows, own.size)

    // Every row is either counted already, or is in `level` or below it.
    invariant every depth: Int {
      if depth >= levels {
        row_count(own, depth) == rows + row_count(level, depth - levels)
      } else {
        row_count(own, depth) <= rows
      }
    }

    decreases max(max_rows, own.size) - rows

    prove every depth: Int {
      if depth > 0 {
        row_count(level, depth) == level.size + row_count(parts_inside(level), depth - 1)
      }
    } by {
      if depth > 0 { rows_by_level(level, depth) }
    }

    levels += 1
    rows += level.size
    level = next_level(level, max(max_rows - rows, 0)) else return (levels, true)
  }

  (levels, false)
}

// The parts one level further down, or none if there are more than `room`. They're counted before
// any is copied, since each holds its name and its count, and a level that doesn't fit has no rows.
fn next_level(level: [Part], room: Size) -> List<Part>? {
  proved require room <= max_rows
  claim (result is none) == (parts_inside(level).size > room)
  claim if result is some(next) { identical(next, parts_inside(level)) }

  var size = 0
  for at, part in level {
    invariant size <= room and size == parts_inside(level[..at]).size

    size += part.shape.part_count()
    if size > room { return none }
  }

  level.flat_map(part => part.shape.parts())
}

// A part that's still to be listed, along with `levels_below` levels of the parts inside it.
data PendingPart { path: Text, shape: Shape, levels_below: Size }

fn Shape.part_rows(self, levels: Size) -> List<ReportRow> {
  claim result.size == row_count(parts_of(@kind), levels)

  var rows = List<ReportRow>(), pending = List<PendingPart>()
  @push_parts("", levels, edit pending)
  while pending.pop() is some(part) {
    invariant rows.size + pending_rows(pending) == row_count(parts_of(@kind), levels)
    decreases pending_rows(pending)

    part.shape.push_parts(part.path, part.levels_below, edit pending)
    rows.push(part.shape.row(part.path))
  }

  rows
}

// The first part is pushed last, so that it's the next to be listed.
fn Shape.push_parts(self, path: Str, levels: Size, edit pending: List<PendingPart>) {
  claim pending_rows(pending) == pending_rows(old pending) + row_count(parts_of(@kind), levels)

  if levels == 0 { return }
  parts = @parts()
  for at, part in reverse parts {
    invariant pending_rows(pending) == pending_rows(old pending) + row_count(parts[at..], levels)

    part_path = join_paths(path, part.name)
    pending.push(PendingPart { path: part_path, shape: part.shape, levels_below: levels - 1 })
  }
}

pub Report is Shown {
  fn text(self) -> Text {
    claim terminates
    claim never panics except ["deep recursion"]

    var cells: List<List<Text>> = [["part", "shape", "values", "bits", "as bit fields"]]
    var power = PowerOfTen()
    counts = short_counts(@parts, edit power)
    for at, row in @parts { cells.push(row.cells(row.path, counts[at])) }
    cells.push(@whole.cells("total", short_count(@whole.count, edit power)))
    lines = unicode.format_table(cells, [:left, :left, :right, :right, :right])
    packed = Int(@bits).with_noun("bit", "bits")
    as_bit_fields = "{@whole.exact_bit_field_bits}".with_commas()
    text = "{lines}\nPacked, it takes {packed}. As bit fields, it takes {as_bit_fields}."
    if not @has_unlisted_parts { return text }
    "{text}\nParts more than {Int(@levels).with_noun("level")} deep aren't listed."
  }
}

fn ReportRow.cells(self, name: Str, count: Str) -> List<Text> {
  [name, @description, count, @exact_bits.to_fixed(2), "{@exact_bit_field_bits}"]
}

// It takes the shortest counts first, so that `power` only has to rise.
fn short_counts(rows: [ReportRow], edit power: PowerOfTen) -> List<Text> {
  claim result.size == rows.size

  var counts = List.filled(rows.size, Text())
  order = List.filled_by(rows.size, at => at).sorted_by(at => rows[at].count.bit_length())
  for at in order { counts[at] = short_count(rows[at].count, edit power) }

  counts
}

// A count that's too long to read is cut to its first three digits, as in 1.84e19.
fn short_count(count: Number, edit power: PowerOfTen) -> Text {
  if count.to_u64() is some(n) and n < 1_000_000_000_000 { return Int(n).with_commas() }
  (digits, dropped) = decimals.first_digits_by_logarithm(count) else power.first_digits(count)
  "{digits / 100}.{(digits % 100).zero_pad(2)}e{dropped + 2}"
}

// How many rows it takes to list `levels` levels, of which `parts` is the first.
spec fn row_count(parts: [Part], levels: Int) -> Int {
  claim result >= 0
  decreases max(levels, 0)

  if levels <= 0 { return 0 }
  parts.sum(part => 1 + row_count(parts_of(part.shape.kind), levels - 1))
}

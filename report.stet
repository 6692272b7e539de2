// Builds a report, which has a shape's packed size beside that of ordinary bit fields, and a row
// for what each part contributes.
part of radix

// `bits` is the packed size. `parts` lists each field, each case that holds a value and each list's
// item, followed by the parts inside it, down to level `levels`. The whole shape's own parts are at
// level 1. `has_unlisted_parts` says whether there are any deeper than those listed.
pub data Report {
  bits: Size,
  whole: ReportRow,
  parts: List<ReportRow>,
  levels: Size,
  has_unlisted_parts: Bool,
}

// `exact_bits` is the base-2 logarithm of the count, so a record's is the sum of its fields'. In a
// path, "[]" stands for any one item of a list, a set or an arrangement. `bit_field_bits` stops at
// the largest Int, and `exact_bit_field_bits` is the same size with no limit.
pub data ReportRow {
  path: Text,
  description: Text,
  count: Number,
  exact_bits: F64,
  bit_field_bits: Int,
  exact_bit_field_bits: Number,
}

pub fn Shape.report(self) -> Report {
  claim terminates
  claim never panics
  claim result.bits == @bits()
  claim result.whole.exact_bit_field_bits.value() == bit_field_bits_of(@kind)
  claim result.whole.bit_field_bits == min(bit_field_bits_of(@kind), Int.max_value())
  claim result.whole.count.value() == @count.value()

  // Packing never takes more room than bit fields do.
  claim result.bits <= result.whole.bit_field_bits

  spec own = parts_of(@kind)

  // However many paths there are through a shape, only its own parts can make a report long.
  claim result.parts.size <= max(10_000, own.size)

  // It lists whole levels, level 1 among them, and `levels` is the deepest one that has a row.
  claim result.parts.size == row_count(own, result.levels) and result.parts.size >= own.size
  claim result.levels == 0 or row_count(own, result.levels - 1) < result.parts.size

  // If it says that parts are left out, there's a next level and it doesn't fit. If not, no depth
  // has any more rows.
  claim if result.has_unlisted_parts {
    row_count(own, result.levels + 1) > max(10_000, result.parts.size)
  } else {
    every levels: Int { row_count(own, levels) <= result.parts.size }
  }

  proof packing_never_loses(self, @bits())
  (levels, has_unlisted_parts) = @levels_to_list()
  Report { bits: @bits(), whole: @row(""), parts: @part_rows(levels), levels, has_unlisted_parts }
}

fn Shape.row(self, take path: Text) -> ReportRow {
  ReportRow {
    path,
    description: @description(),
    count: @count,
    exact_bits: @count.log2(),
    bit_field_bits: @bit_field_bits(),
    exact_bit_field_bits: @exact_bit_field_bits,
  }
}

fn Shape.description(self) -> Text {
  var prefix = ""
  match @skip_optionals(() => prefix.add("optional ")) {
    :range(low, high) => prefix + bounds_text(low, high)
    :ranges(several) => "{prefix}{several.bounds.size} ranges"
    :flag => "{prefix}flag"
    :optional(_) => panic("optional parts were skipped")
    :record(fields) => "{prefix}record of {fields.size}"
    :choice(choice) => "{prefix}choice of {choice.cases.size}"
    :list(_, min_size, max_size) => "{prefix}list of {bounds_text(min_size, max_size)}"
    :selection(Selection { style, min_size, max_size, .. }) =>
      "{prefix}{style.name} of {bounds_text(min_size, max_size)}"
  }
}

// A part that's still to be listed, along with `levels_below` levels of the parts inside it.
data PendingPart { path: Text, shape: Shape, levels_below: Size }

fn Shape.part_rows(self, levels: Size) -> List<ReportRow> {
  claim result.size == row_count(parts_of(@kind), levels)

  var rows = List<ReportRow>(), pending = List<PendingPart>()
  @push_parts("", levels, edit pending)
  while pending.pop() is some(part) {
    invariant rows.size + pending_rows(pending) == row_count(parts_of(@kind), levels)
    decreases pending_rows(pending)

    part.shape.push_parts(part.path, part.levels_below, edit pending)
    rows.push(part.shape.row(part.path))
  }

  rows
}

// The first part is pushed last, so that it's the next to be listed.
fn Shape.push_parts(self, path: Str, levels: Size, edit pending: List<PendingPart>) {
  claim pending_rows(pending) == pending_rows(old pending) + row_count(parts_of(@kind), levels)

  if levels == 0 { return }
  var parts = @parts()
  while parts.pop() is some(part) {
    invariant pending_rows(pending) + row_count(parts, levels)
      == pending_rows(old pending) + row_count(parts_of(@kind), levels)
    decreases parts.size

    part_path = join_paths(path, part.name)
    pending.push(PendingPart { path: part_path, shape: take part.shape, levels_below: levels - 1 })
  }
}

// Shows a shape's packed size beside that of ordinary bit fields, and what each part contributes.
part of radix

// A report lists as many whole levels as fit in this many rows, and always lists level 1.
const max_rows = 10_000

// `bits` is the packed size. `parts` lists each field, each case that holds a value and each list's
// item, followed by the parts inside it, down to level `levels`. The whole shape's own parts are at
// level 1. `has_unlisted_parts` says whether there are any deeper than those listed.
pub data Report {
  bits: Size,
  whole: ReportRow,
  parts: List<ReportRow>,
  levels: Size,
  has_unlisted_parts: Bool,
}

// `exact_bits` is the base-2 logarithm of the count, so a record's is the sum of its fields'. In a
// path, "[]" stands for any one item of a list.
pub data ReportRow {
  path: Text,
  description: Text,
  count: Number,
  exact_bits: F64,
  bit_field_bits: Int,
}

pub fn Shape.report(self) -> Report {
  claim terminates
  claim never panics except [Shape.bit_field_bits]
  claim result.bits == @bits() and result.whole.bit_field_bits == bit_field_size(self)
  claim result.whole.count.value() == @count.value()

  // Packing never takes more room than bit fields do.
  claim result.bits <= result.whole.bit_field_bits

  // However many paths there are through a shape, only its own parts can make a report long.
  claim result.parts.size <= max(10_000, parts_of(@kind).size)

  proof packing_never_loses(self, @bits())
  (levels, has_unlisted_parts) = @levels_to_list()
  Report { bits: @bits(), whole: @row(""), parts: @part_rows(levels), levels, has_unlisted_parts }
}

// The size with ordinary bit fields, where each range, flag, tag and list length is rounded up to
// whole bits. A choice's cases share their room, and a list has room for its longest size.
pub fn Shape.bit_field_bits(self) -> Int {
  claim result == bit_field_size(self)

  Int(@unpacked_bits.to_u64() else panic("a shape that fits in memory takes fewer than 2^63 bits"))
}

fn Shape.row(self, take path: Text) -> ReportRow {
  ReportRow {
    path,
    description: @description(),
    count: @count,
    exact_bits: @count.log2(),
    bit_field_bits: @bit_field_bits(),
  }
}

// Returns how many levels a report lists, and whether any part is deeper.
fn Shape.levels_to_list(self) -> (Size, Bool) {
  var level = @parts(), levels = 0, rows = 0
  while not level.is_empty() {
    levels += 1
    rows += level.size
    level = next_level(level, max(max_rows - rows, 0)) else return (levels, true)
  }

  (levels, false)
}

// The parts one level further down, or none if there are more than `room`. It stops at the first
// one that doesn't fit, since there may be billions.
fn next_level(level: [Field], room: Size) -> List<Field>? {
  var next = List<Field>()
  for part in level {
    next.append(part.shape.parts(limit: room - next.size + 1))
    if next.size > room { return none }
  }

  next
}

// A part that's still to be listed, along with `levels_below` levels of the parts inside it.
data PendingPart { path: Text, shape: Shape, levels_below: Size }

fn Shape.part_rows(self, levels: Size) -> List<ReportRow> {
  var rows = List<ReportRow>(), pending = List<PendingPart>()
  @push_parts("", levels, edit pending)
  while pending.pop() is some(part) {
    part.shape.push_parts(part.path, part.levels_below, edit pending)
    rows.push(part.shape.row(part.path))
  }

  rows
}

// The first part is pushed last, so that it's the next to be listed.
fn Shape.push_parts(self, path: Str, levels: Size, edit pending: List<PendingPart>) {
  if levels == 0 { return }
  for part in reverse @parts() {
    part_path = join_paths(path, part.name)
    pending.push(PendingPart { path: part_path, shape: part.shape, levels_below: levels - 1 })
  }
}

// The shape's own parts, or the first `limit` of them, each with the name that it has in a path.
fn Shape.parts(self, limit: Size = Size.max_items()) -> List<Field> {
  var kind = @kind
  loop {
    match kind {
      :range(_, _) | :flag => return []
      :optional(inner) => kind = inner.kind
      :record(fields) => return copy fields.first_items(limit)
      :choice(choice) => return payload_parts(choice.cases, limit)
      :list(item, _, _) => return if limit == 0 { [] } else { [field("[]", item)] }
    }
  }
}

fn payload_parts(cases: [Case], limit: Size) -> List<Field> {
  var parts = List<Field>()
  for case in cases {
    if parts.size == limit { break }
    if case.payload is some(payload) { parts.push(field(case.name, payload)) }
  }

  parts
}

fn Shape.description(self) -> Text {
  var kind = @kind, prefix = ""
  loop {
    match kind {
      :range(low, high) => return prefix + bounds_text(low, high)
      :flag => return "{prefix}flag"
      :optional(inner) => {
        prefix.add("optional ")
        kind = inner.kind
      }
      :record(fields) => return "{prefix}record of {fields.size}"
      :choice(choice) => return "{prefix}choice of {choice.cases.size}"
      :list(_, min_size, max_size) => return "{prefix}list of {bounds_text(min_size, max_size)}"
    }
  }
}

pub Report is Shown {
  fn text(self) -> Text {
    claim terminates
    claim never panics except ["deep recursion"]

    var cells: List<List<Text>> = [["part", "shape", "values", "bits", "as bit fields"]]
    for row in @parts { cells.push(row.cells(row.path)) }
    cells.push(@whole.cells("total"))
    lines = unicode.format_table(cells, [:left, :left, :right, :right, :right])
    packed = Int(@bits).with_noun("bit", "bits")
    unpacked = @whole.bit_field_bits.with_commas()
    text = "{lines}\nPacked, it takes {packed}. As bit fields, it takes {unpacked}."
    if not @has_unlisted_parts { return text }
    "{text}\nParts more than {Int(@levels).with_noun("level")} deep aren't listed."
  }
}

fn ReportRow.cells(self, name: Str) -> List<Text> {
  [name, @description, short_count(@count), @exact_bits.to_fixed(2), "{@bit_field_bits}"]
}

// A count that's too long to read is cut to its first three digits, as in 1.84e19.
fn short_count(count: Number) -> Text {
  if count.to_u64() is some(n) and n < 1_000_000_000_000 { return Int(n).with_commas() }
  digits = "{count}"
  "{digits[..1]}.{digits[1..3]}e{digits.size - 1}"
}

// The shapes that have rows at level 1.
spec fn parts_of(kind: Kind) -> [Shape] {
  match kind {
    :range(_, _) | :flag => []
    :optional(inner) => parts_of(inner.kind)
    :record(fields) => fields.map(field => field.shape)
    :choice(choice) => choice.cases.filter_map(case => case.payload)
    :list(item, _, _) => [item]
  }
}

// What `bit_field_bits` has to return. `big.bit_size(n)` is how many bits hold the numbers 0 to n.
spec fn bit_field_size(shape: Shape) -> Int {
  claim result >= 0

  match shape.kind {
    :range(low, high) => big.bit_size(high - low)
    :flag => 1
    :optional(inner) => 1 + bit_field_size(inner)
    :record(fields) => fields_size(fields)
    :choice(choice) => big.bit_size(choice.cases.size - 1) + widest_payload(choice.cases)
    :list(item, min_size, max_size) =>
      big.bit_size(max_size - min_size) + max_size * bit_field_size(item)
  }
}

spec fn fields_size(fields: [Field]) -> Int {
  claim result >= 0

  fields.sum(field => bit_field_size(field.shape))
}

spec fn widest_payload(cases: [Case]) -> Int {
  claim result >= 0

  if cases.size == 0 { return 0 }
  others = widest_payload(cases[..cases.size - 1])
  payload = cases[cases.size - 1].payload else return others
  max(others, bit_field_size(payload))
}

// Shows a shape's packed size beside that of ordinary bit fields, and what each part contributes.
part of radix

// `bits` is the packed size. `parts` lists each field, each case that holds a value and each list's
// item, followed by the parts inside it.
pub data Report { bits: Size, whole: ReportRow, parts: List<ReportRow> }

// `exact_bits` is the base-2 logarithm of the count, so a record's is the sum of its fields'. In a
// path, "[]" stands for any one item of a list.
pub data ReportRow {
  path: Text,
  description: Text,
  count: Number,
  exact_bits: F64,
  bit_field_bits: Int,
}

pub fn Shape.report(self) -> Report {
  claim terminates
  claim never panics except ["deep recursion", Shape.bit_field_bits]
  claim result.bits == @bits() and result.whole.bit_field_bits == bit_field_size(self)
  claim result.whole.count.value() == @count.value()

  // Packing never takes more room than bit fields do.
  claim result.bits <= result.whole.bit_field_bits

  // However many paths there are through a shape, only its own parts can make a report long.
  claim result.parts.size <= max(10_000, parts_of(@kind).size)

  proof packing_never_loses(self, @bits())
  var parts = List<ReportRow>()
  @add_part_rows("", edit parts)
  Report { bits: @bits(), whole: @row(""), parts }
}

// The size with ordinary bit fields, where each range, flag, tag and list length is rounded up to
// whole bits. A choice's cases share their room, and a list has room for its longest size.
pub fn Shape.bit_field_bits(self) -> Int {
  claim result == bit_field_size(self)

  Int(@unpacked_bits.to_u64() else panic("a shape that fits in memory takes fewer than 2^63 bits"))
}

fn Shape.row(self, path: Str) -> ReportRow {
  ReportRow {
    path,
    description: @description(),
    count: @count,
    exact_bits: @count.log2(),
    bit_field_bits: @bit_field_bits(),
  }
}

fn Shape.add_rows(self, path: Str, edit rows: List<ReportRow>) {
  rows.push(@row(path))
  @add_part_rows(path, edit rows)
}

fn Shape.add_part_rows(self, path: Str, edit rows: List<ReportRow>) {
  match @kind {
    :range(_, _) | :flag => {}
    :optional(inner) => inner.add_part_rows(path, edit rows)
    :record(fields) => {
      for field in fields {
        field.shape.add_rows(join_paths(path, field.name), edit rows)
      }
    }
    :choice(choice) => {
      for case in choice.cases {
        if case.payload is some(payload) {
          payload.add_rows(join_paths(path, case.name), edit rows)
        }
      }
    }
    :list(item, _, _) => item.add_rows("{path}[]", edit rows)
  }
}

fn Shape.description(self) -> Text {
  match @kind {
    :range(low, high) => bounds_text(low, high)
    :flag => "flag"
    :optional(inner) => "optional {inner.description()}"
    :record(fields) => "record of {fields.size}"
    :choice(choice) => "choice of {choice.cases.size}"
    :list(_, min_size, max_size) => "list of {bounds_text(min_size, max_size)}"
  }
}

pub Report is Shown {
  fn text(self) -> Text {
    claim terminates
    claim never panics except ["deep recursion"]

    var cells: List<List<Text>> = [["part", "shape", "values", "bits", "as bit fields"]]
    for row in @parts { cells.push(row.cells(row.path)) }
    cells.push(@whole.cells("total"))
    lines = unicode.format_table(cells, [:left, :left, :right, :right, :right])
    packed = Int(@bits).with_noun("bit", "bits")
    "{lines}\nPacked, it takes {packed}. As bit fields, it takes {@whole.bit_field_bits.with_commas()}."
  }
}

fn ReportRow.cells(self, name: Str) -> List<Text> {
  [name, @description, short_count(@count), @exact_bits.to_fixed(2), "{@bit_field_bits}"]
}

// A count that's too long to read is cut to its first three digits, as in 1.84e19.
fn short_count(count: Number) -> Text {
  if count.to_u64() is some(n) and n < 1_000_000_000_000 { return Int(n).with_commas() }
  digits = "{count}"
  "{digits[..1]}.{digits[1..3]}e{digits.size - 1}"
}

// The shapes that have rows at level 1.
spec fn parts_of(kind: Kind) -> [Shape] {
  match kind {
    :range(_, _) | :flag => []
    :optional(inner) => parts_of(inner.kind)
    :record(fields) => fields.map(field => field.shape)
    :choice(choice) => choice.cases.filter_map(case => case.payload)
    :list(item, _, _) => [item]
  }
}

// What `bit_field_bits` has to return. `big.bit_size(n)` is how many bits hold the numbers 0 to n.
spec fn bit_field_size(shape: Shape) -> Int {
  claim result >= 0

  match shape.kind {
    :range(low, high) => big.bit_size(high - low)
    :flag => 1
    :optional(inner) => 1 + bit_field_size(inner)
    :record(fields) => fields_size(fields)
    :choice(choice) => big.bit_size(choice.cases.size - 1) + widest_payload(choice.cases)
    :list(item, min_size, max_size) =>
      big.bit_size(max_size - min_size) + max_size * bit_field_size(item)
  }
}

spec fn fields_size(fields: [Field]) -> Int {
  claim result >= 0

  fields.sum(field => bit_field_size(field.shape))
}

spec fn widest_payload(cases: [Case]) -> Int {
  claim result >= 0

  if cases.size == 0 { return 0 }
  others = widest_payload(cases[..cases.size - 1])
  payload = cases[cases.size - 1].payload else return others
  max(others, bit_field_size(payload))
}

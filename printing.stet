// Prints a report as a table.
part of radix

pub Report is Shown {
  fn text(self) -> Text {
    claim terminates
    claim never panics except ["deep recursion"]

    var cells: List<List<Text>> = [["part", "shape", "values", "bits", "as bit fields"]]
    var power = PowerOfTen()
    counts = short_counts(@parts, edit power)
    for at, row in @parts { cells.push(row.cells(row.path, counts[at])) }
    cells.push(@whole.cells("total", short_count(@whole.count, edit power)))
    lines = unicode.format_table(cells, [:left, :left, :right, :right, :right])
    packed = Int(@bits).with_noun("bit", "bits")
    as_bit_fields = "{@whole.exact_bit_field_bits}".with_commas()
    text = "{lines}\nPacked, it takes {packed}. As bit fields, it takes {as_bit_fields}."
    if not @has_unlisted_parts { return text }
    "{text}\nParts more than {Int(@levels).with_noun("level")} deep aren't listed."
  }
}

fn ReportRow.cells(self, name: Str, count: Str) -> List<Text> {
  [name, @description, count, @exact_bits.to_fixed(2), "{@exact_bit_field_bits}"]
}

// It takes the shortest counts first, so that `power` only has to rise.
fn short_counts(rows: [ReportRow], edit power: PowerOfTen) -> List<Text> {
  claim result.size == rows.size

  var counts = List.filled(rows.size, Text())
  order = List.filled_by(rows.size, at => at).sorted_by(at => rows[at].count.bit_length())
  for at in order { counts[at] = short_count(rows[at].count, edit power) }

  counts
}

// A count that's too long to read is cut to its first three digits, as in 1.84e19.
fn short_count(count: Number, edit power: PowerOfTen) -> Text {
  if count.to_u64() is some(n) and n < 1_000_000_000_000 { return Int(n).with_commas() }
  (digits, dropped) = decimals.first_digits_by_logarithm(count) else power.first_digits(count)
  "{digits / 100}.{(digits % 100).zero_pad(2)}e{dropped + 2}"
}

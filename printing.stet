// Prints a report as a table.
part of radix

pub Report is Shown {
  fn text(self) -> Text {
    claim terminates
    claim never panics except ["deep recursion"]

    var cells: List<List<Text>> = [["part", "shape", "values", "bits", "as bit fields"]]
    counts = decimals.shorten_all(@counts())
    for at, row in @parts { cells.push(row.cells(row.path, counts[at])) }
    cells.push(@whole.cells("total", counts[@parts.size]))
    lines = unicode.format_table(cells, [:left, :left, :right, :right, :right])
    packed = Int(@bits).with_noun("bit", "bits")
    as_bit_fields = "{@whole.exact_bit_field_bits}".with_commas()
    text = "{lines}\nPacked, it takes {packed}. As bit fields, it takes {as_bit_fields}."
    if not @has_unlisted_parts { return text }
    "{text}\nParts more than {Int(@levels).with_noun("level")} deep aren't listed."
  }
}

// Each row's count, and then the total's. They're borrowed, since one can take megabytes.
fn Report.counts(self) -> List<read Number> {
  claim result.size == @parts.size + 1

  var counts = List<read Number>()
  for row in @parts { counts.push(row.count) }
  counts.push(@whole.count)
  counts
}

fn ReportRow.cells(self, name: Str, count: Str) -> List<Text> {
  [name, @description, count, @exact_bits.to_fixed(2), "{@exact_bit_field_bits}"]
}

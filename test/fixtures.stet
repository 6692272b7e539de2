// What the scripts share with each other and with the tests. A script can't import a .tests file.
import radix { Field, Report, Shape, case, choice, field, record }

// They're named "f1", "f2" and so on.
pub fn fields_of(size: Size, shape: Shape) -> List<Field> {
  List.filled_by(size, at => field("f{at + 1}", shape))
}

pub fn record_of(size: Size, shape: Shape) -> Shape { record(fields_of(size, shape)) }

pub fn choice_of(size: Size, shape: Shape) -> Shape {
  choice(List.filled_by(size, at => case("{at}", shape)))
}

// A printed report's "values" column, from the first row to the total.
pub fn printed_counts(report: Report) -> List<Text> {
  text = "{report}"
  rows = text.lines().filter(line => line.contains("  "))
  rows[1..].map(row => {
    cells = row.words().list()
    cells[cells.size - 3]
  })
}

// The parts of a shape that a report has rows for.
part of radix

// A record's field, a case that holds a value, or the item of a list, a set or an arrangement.
// `name` is what it adds to a path.
data Part { name: Text, shape: Shape }

// The shape's own parts. An optional shape has those of the shape inside it.
fn Shape.parts(self) -> List<Part> {
  claim identical(result, parts_of(@kind))

  match @skip_optionals(() => {}) {
    :range(_, _) | :ranges(_) | :flag => []
    :optional(_) => panic("optional parts were skipped")
    :record(fields) => fields.map(field => Part { name: field.name, shape: field.shape })
    :choice(choice) => choice.parts()
    :list(item, _, _) | :selection(Selection { item, .. }) => [Part { name: "[]", shape: item }]
  }
}

// Counts the shape's own parts without copying them.
fn Shape.part_count(self) -> Size {
  claim result == parts_of(@kind).size

  match @skip_optionals(() => {}) {
    :range(_, _) | :ranges(_) | :flag => 0
    :optional(_) => panic("optional parts were skipped")
    :record(fields) => fields.size
    :choice(choice) => choice.with_payloads.size
    :list(_, _, _) | :selection(_) => 1
  }
}

// Returns the first kind that isn't optional, and calls `on_skip` for each one that is. This is a
// loop because any shape has a report, and recursion would run out of stack on a deep one.
fn Shape.skip_optionals(self, on_skip: fn()) -> Frozen<Kind> {
  claim result is not :optional(_) and identical(parts_of(result), parts_of(@kind))

  var kind = @kind
  while kind is :optional(inner) {
    on_skip()
    kind = inner.kind
  }

  kind
}

// The claims above are written in terms of this definition.

// The parts at level 1.
spec fn parts_of(kind: Kind) -> [Part] {
  claim result.size <= Size.max_items()

  match kind {
    :range(_, _) | :ranges(_) | :flag => []
    :optional(inner) => parts_of(inner.kind)
    :record(fields) => fields.map(field => Part { name: field.name, shape: field.shape })
    :choice(choice) => payloads(choice.cases)
    :list(item, _, _) | :selection(Selection { item, .. }) => [Part { name: "[]", shape: item }]
  }
}

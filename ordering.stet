// Sorts the sets in a value, so that it can be packed.
part of radix

// Returns the value with every set in order, at any depth, and nothing else changed. It fails if
// that wouldn't fit, as when a set has a repeat. A mismatch's path is in the value as it was given.
pub fn Shape.put_in_order(self, value: Value) -> Value fails Mismatch {
  claim terminates
  claim never panics except ["deep recursion"]
  claim if succeeds { @fits(result) and @reorders(value, result) }

  // If any order of its sets fits, that's the one that's returned.
  claim every other: Value {
    if @fits(other) and @reorders(value, other) { succeeds and result == other }
  }

  match (@kind, value) {
    (:optional(inner), :present(held)) => :present(inner.put_in_order(held))
    (:record(fields), :record(values)) => :record(order_fields(fields, values))
    (:choice(choice), :case(name, held))
      if choice.cases[choice.position(name)].payload is some(payload) =>
        :case(name, payload.put_in_order(held) catch e { fail e.inside(name) })
    (:list(item, min_size, max_size), :list(values)) => {
      check_size(values.size, min_size, max_size)
      :list(order_each(item, values))
    }
    (:selection(selection), :list(values)) => :list(selection.put_in_order(values))
    else => {
      // This value has no parts, or else it doesn't fit.
      _ = @pack(value)
      copy value
    }
  }
}

fn order_fields(fields: [Field], values: [Value]) -> List<Value> fails Mismatch {
  claim if succeeds {
    fields_fit(fields, result) and fields_reorder(fields, values, result)
  }

  claim every others: List<Value> {
    if fields_fit(fields, others) and fields_reorder(fields, values, others) {
      succeeds and result == others
    }
  }

  check_size(values.size, fields.size, fields.size)
  var ordered = List.filled(values.size, Value.absent)
  for at, field in reverse fields {
    invariant ordered.size == values.size
      and every i in at..values.size { fields[i].shape.is_ordering(values[i], ordered[i]) }

    ordered[at] = field.shape.put_in_order(values[at]) catch e { fail e.inside(field.name) }
  }

  ordered
}

fn order_each(item: Shape, values: [Value]) -> List<Value> fails Mismatch {
  claim if succeeds {
    result.size == values.size
      and every at in 0..values.size { item.is_ordering(values[at], result[at]) }
  }

  claim if fails {
    any value in values {
      every other: Value { not (item.fits(other) and item.reorders(value, other)) }
    }
  }

  var ordered = List.filled(values.size, Value.absent)
  for at, value in reverse values {
    ordered[at] = item.put_in_order(value) catch e { fail e.inside("[{at}]") }
  }

  ordered
}

fn Selection.put_in_order(self, values: [Value]) -> List<Value> fails Mismatch {
  claim if succeeds { @fits(result) and @reorders(values, result) }
  claim every others: List<Value> {
    if @fits(others) and @reorders(values, others) { succeeds and result == others }
  }

  check_size(values.size, @min_size, @max_size)

  // An item has no number until the sets inside it are in order.
  items = order_each(@item, values)
  numbers = pack_each(@item, items)
  check_distinct(numbers)
  proof repeats_agree(@item, items)
  if @style == :arrangement { return items }

  ordered = @lowest_first(items, numbers)
  proof sorting_is_the_only_way(self, values, items, ordered)
  ordered
}

fn Selection.lowest_first(self, items: [Value], numbers: [Number]) -> List<Value> {
  proved require values_of(numbers) == item_numbers(@item, items)
    and are_distinct(values_of(numbers))
  claim result.size == items.size and have_same_members(result, items)
  claim sets.is_rising(item_numbers(@item, result))

  var order = List.filled_by(items.size, at => at)
  order.sort_with((a, b) => numbers[a].is_below(numbers[b]))
  ordered = order.map(at => items[at])
  prove every i in 0..order.size { item_numbers(@item, ordered)[i] == numbers[order[i]].value() }
  ordered
}

// The claims above are written in terms of these definitions.

// Whether two values are the same, but for the order of the items in their sets.
spec fn Shape.reorders(self, given: Value, other: Value) -> Bool {
  match (@kind, given, other) {
    (:optional(inner), :present(x), :present(y)) => inner.reorders(x, y)
    (:record(fields), :record(xs), :record(ys)) => fields_reorder(fields, xs, ys)
    (:choice(choice), :case(name, x), :case(other_name, y)) => name == other_name
      and choice.positions.get(name) is some(at)
      and choice.cases[at].payload is some(payload)
      and payload.reorders(x, y)
    (:list(item, _, _), :list(xs), :list(ys)) => items_reorder(item, xs, ys)
    (:selection(selection), :list(xs), :list(ys)) => selection.reorders(xs, ys)
    else => given == other
  }
}

spec fn fields_reorder(fields: [Field], xs: [Value], ys: [Value]) -> Bool {
  xs.size == fields.size
    and ys.size == fields.size
    and every at in 0..xs.size { fields[at].shape.reorders(xs[at], ys[at]) }
}

spec fn items_reorder(item: Shape, xs: [Value], ys: [Value]) -> Bool {
  xs.size == ys.size and every at in 0..xs.size { item.reorders(xs[at], ys[at]) }
}

// A set's items pair off: each one on either side has a partner, and no two of `xs` share one.
spec fn Selection.reorders(self, xs: [Value], ys: [Value]) -> Bool {
  if @style == :arrangement { return items_reorder(@item, xs, ys) }
  xs.size == ys.size
    and every i in 0..xs.size {
      any j in 0..ys.size { @item.reorders(xs[i], ys[j]) }
    }
    and every j in 0..ys.size {
      any i in 0..xs.size { @item.reorders(xs[i], ys[j]) }
    }
    and every j in 0..ys.size {
      every i in 0..xs.size {
        every earlier in 0..i {
          not (@item.reorders(xs[earlier], ys[j]) and @item.reorders(xs[i], ys[j]))
        }
      }
    }
}

// Whether `ordered` is the one reordering of `given` that fits.
spec fn Shape.is_ordering(self, given: Value, ordered: Value) -> Bool {
  @fits(ordered) and @reorders(given, ordered) and every other: Value {
    if @fits(other) and @reorders(given, other) { other == ordered }
  }
}

spec fn have_same_members(xs: [Value], ys: [Value]) -> Bool {
  every x in xs { ys.has(x) } and every y in ys { xs.has(y) }
}

// Sorts the sets in a value, so that it can be packed.
part of radix

// Returns the value with every set in order, at any depth, and nothing else changed. It fails if
// that wouldn't fit, as when a set has a repeat. A mismatch's path is in the value as it was given.
pub fn Shape.put_in_order(self, value: Value) -> Value fails Mismatch {
  claim terminates
  claim never panics except ["deep recursion"]
  claim if succeeds { @fits(result) }

  match (@kind, value) {
    (:optional(inner), :present(held)) => :present(inner.put_in_order(held))
    (:record(fields), :record(values)) => :record(order_fields(fields, values))
    (:choice(choice), :case(name, held))
      if choice.cases[choice.position(name)].payload is some(payload) =>
        :case(name, payload.put_in_order(held) catch e { fail e.inside(name) })
    (:list(item, min_size, max_size), :list(values)) => {
      check_size(values.size, min_size, max_size)
      :list(order_each(item, values))
    }
    (:selection(selection), :list(values)) => :list(selection.put_in_order(values))
    else => {
      // This value has no parts, or else it doesn't fit.
      _ = @pack(value)
      copy value
    }
  }
}

fn order_fields(fields: [Field], values: [Value]) -> List<Value> fails Mismatch {
  claim if succeeds { fields_fit(fields, result) }

  check_size(values.size, fields.size, fields.size)
  var ordered = List.filled(values.size, Value.absent)
  for at, field in reverse fields {
    invariant ordered.size == values.size
      and every i in at..values.size { fields[i].shape.fits(ordered[i]) }

    ordered[at] = field.shape.put_in_order(values[at]) catch e { fail e.inside(field.name) }
  }

  ordered
}

fn order_each(item: Shape, values: [Value]) -> List<Value> fails Mismatch {
  claim if succeeds { result.size == values.size and items_fit(item, result) }

  var ordered = List.filled(values.size, Value.absent)
  for at, value in reverse values {
    invariant ordered.size == values.size and every i in at..values.size { item.fits(ordered[i]) }

    ordered[at] = item.put_in_order(value) catch e { fail e.inside("[{at}]") }
  }

  ordered
}

fn Selection.put_in_order(self, values: [Value]) -> List<Value> fails Mismatch {
  claim if succeeds { @fits(result) }

  check_size(values.size, @min_size, @max_size)

  // An item has no number until the sets inside it are in order.
  items = order_each(@item, values)
  numbers = pack_each(@item, items)
  check_distinct(numbers)
  proof repeats_agree(@item, items)
  if @style == :arrangement { return items }

  var order = List.filled_by(items.size, at => at)
  order.sort_with((a, b) => numbers[a].is_below(numbers[b]))
  ordered = order.map(at => items[at])
  prove every at in order { 0 <= at < items.size }
  prove are_distinct(order)
  prove every j in 0..order.size {
    every i in 0..j { numbers[order[i]].value() < numbers[order[j]].value() }
  }

  prove every i in 0..order.size { item_numbers(@item, ordered)[i] == numbers[order[i]].value() }
  ordered
}

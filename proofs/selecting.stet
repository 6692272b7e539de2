// Lemmas about the numbers that sets and arrangements get.
part of radix

proof fn item_numbers_are_in_range(item: Shape, values: [Value]) {
  require items_fit(item, values)

  claim every number in item_numbers(item, values) { 0 <= number < item.count.value() }

  prove every at in 0..values.size { 0 <= item.number_of(values[at]) < item.count.value() } by {
    number_is_in_range(item, values[at])
  }
}

// Items repeat just when their numbers do.
proof fn repeats_agree(item: Shape, values: [Value]) {
  require items_fit(item, values)

  claim are_distinct(values) == are_distinct(item_numbers(item, values))

  prove every j in 0..values.size {
    every i in 0..j {
      (item.number_of(values[i]) == item.number_of(values[j])) == (values[i] == values[j])
    }
  } by {
    if item.number_of(values[i]) == item.number_of(values[j]) {
      number_is_unique(item, values[i], values[j])
    }
  }
}

// One size's run of numbers ends before a longer size's begins.
proof fn run_ends_by(selection: Selection, size: Int, longer: Int) {
  require selection.min_size <= size < longer

  claim selection.count_shorter(size + 1) <= selection.count_shorter(longer)
  decreases longer - size

  if size + 1 < longer { run_ends_by(selection, size, longer - 1) }
}

proof fn number_is_in_its_run(selection: Selection, values: [Value]) {
  require selection.fits(values)

  claim selection.count_shorter(values.size)
    <= selection.number_of(values)
    < selection.count_shorter(values.size + 1)

  (radix, numbers) = (selection.item.count.value(), item_numbers(selection.item, values))
  match selection.style {
    :set => sets.rank_is_in_range(radix, numbers)
    :arrangement => {
      repeats_agree(selection.item, values)
      arrangements.rank_is_in_range(radix, numbers)
    }
  }
}

proof fn selection_number_is_unique(selection: Selection, xs: [Value], ys: [Value]) {
  require selection.fits(xs), selection.fits(ys), selection.number_of(xs) == selection.number_of(ys)

  claim xs == ys

  number_is_in_its_run(selection, xs)
  number_is_in_its_run(selection, ys)
  if xs.size < ys.size { run_ends_by(selection, xs.size, ys.size) }
  if ys.size < xs.size { run_ends_by(selection, ys.size, xs.size) }

  item = selection.item
  item_numbers_are_in_range(item, xs)
  item_numbers_are_in_range(item, ys)  // Both have the same size, so they have the same rank.
  match selection.style {
    :set => sets.rank_is_unique(item.count.value(), item_numbers(item, xs), item_numbers(item, ys))
    :arrangement => {
      repeats_agree(item, xs)
      arrangements.rank_is_unique(
        item.count.value(),
        item_numbers(item, xs),
        item_numbers(item, ys),
      )
    }
  }

  prove every at in 0..xs.size { xs[at] == ys[at] } by { number_is_unique(item, xs[at], ys[at]) }
}

proof fn repeats_are_by_value(numbers: [Number]) {
  claim are_distinct(numbers) == are_distinct(values_of(numbers))

  prove every j in 0..numbers.size {
    every i in 0..j {
      (numbers[i] == numbers[j]) == (numbers[i].value() == numbers[j].value())
    }
  } by {
    numbers[i].equals_by_value(numbers[j])
  }
}

// A set of given items can be listed in just one way, and so has just one number.
proof fn a_set_has_one_order(selection: Selection, xs: [Value], ys: [Value]) {
  require selection.style == :set, selection.fits(xs), selection.fits(ys)
  require have_same_members(xs, ys)

  claim xs == ys

  item = selection.item
  same_members_sorted(xs, ys, (a, b) => item.number_of(a) < item.number_of(b))
}

// Once each of a set's items is in order, sorting them gives the one reordering that fits.
proof fn sorting_is_the_only_way(
  selection: Selection,
  given: [Value],
  items: [Value],
  ordered: [Value],
) {
  require selection.style == :set, selection.fits(ordered), are_distinct(items)
  require given.size == items.size, items.size == ordered.size, have_same_members(ordered, items)
  require every at in 0..given.size { selection.item.is_ordering(given[at], items[at]) }

  claim selection.reorders(given, ordered)
  claim every others: List<Value> {
    if selection.fits(others) and selection.reorders(given, others) { ordered == others }
  } by {
    prove every at in 0..items.size { others.has(items[at]) }
    prove every other in others { items.has(other) }
    a_set_has_one_order(selection, ordered, others)
  }
}

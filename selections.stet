// Sets and arrangements, which are lists whose items never repeat. "Selection" means either.
part of radix

type Style = set | arrangement

type Selection { style: Style, item: Shape, min_size: Size, max_size: Size }
  claim @min_size <= @max_size <= @item.count.value()

// The values of one size have `count` numbers in a row, from `start`. Shorter values come first.
type Run { size: Size, start: Number, count: Number }

fn selection_shape(style: Style, take item: Shape, min_size: Size, max_size: Size) -> Shape
    fails BadShape {
  if min_size > max_size { fail :reversed_bounds(min_size, max_size) }
  if item.count.is_below(Number(u64(max_size))) { fail :too_few_items(item.count, max_size) }

  selection = Selection { style, item, min_size, max_size }
  count = selection.run_of(max_size).end()
  exact_bit_field_bits = compute_selection_bit_field_bits(selection)
  Shape { kind: Frozen.of(:selection(selection)), count, exact_bit_field_bits }
}

fn Selection.run_of(self, size: Size) -> Run {
  proved require @min_size <= size <= @max_size
  claim result.size == size and @has_run(result)

  count = match @style {
    :set => Binomial(@item.count, @min_size).count
    :arrangement => arrangements.count(@item.count, @min_size)
  }

  var run = Run { size: @min_size, start: Number(0), count }
  while run.size < size {
    decreases size - run.size

    run = @run_after(run)
  }

  run
}

fn Selection.run_after(self, run: Run) -> Run {
  proved require @has_run(run) and run.size < @max_size
  claim result.size == run.size + 1 and @has_run(result)

  size = run.size + 1
  proof binomials.choose_one_more(@item.count.value(), run.size)
  proof binomials.exact_quotient(
    choose(@item.count.value(), run.size) * (@item.count.value() - run.size),
    size,
    choose(@item.count.value(), size),
  )
  extended = run.count.times(@item.count.minus(Number(u64(run.size))))
  count = match @style {
    :set => extended.div_rem(Number(u64(size))).0
    :arrangement => extended
  }

  Run { size, start: run.end(), count }
}

fn Run.end(self) -> Number { @start.plus(@count) }

fn Selection.pack(self, values: [Value]) -> Number fails Mismatch {
  claim succeeds == @fits(values)
  claim if succeeds { result.value() == @number_of(values) }

  check_size(values.size, @min_size, @max_size)
  numbers = pack_each(@item, values)
  proof item_numbers_are_in_range(@item, values)
  proof repeats_agree(@item, values)
  position = match @style {
    :set => {
      check_rising(numbers)
      sets.rank(numbers)
    }
    :arrangement => {
      check_distinct(numbers)
      arrangements.rank(@item.count, numbers)
    }
  }

  @run_of(values.size).start.plus(position)
}

fn Selection.unpack(self, number: Number) -> List<Value> {
  proved require number.value() < @count_shorter(@max_size + 1)
  claim @fits(result) and @number_of(result) == number.value()
  claim are_distinct(result)

  var run = @run_of(@min_size)
  while not number.is_below(run.end()) {
    invariant @has_run(run) and run.start.value() <= number.value()
    decreases @max_size - run.size

    run = @run_after(run)
  }

  position = number.minus(run.start)
  numbers = match @style {
    :set => sets.unrank(@item.count, run.size, position)
    :arrangement => arrangements.unrank(@item.count, run.size, position)
  }

  unpack_each(@item, numbers)
}

fn unpack_each(item: Shape, numbers: [Number]) -> List<Value> {
  proved require every number in values_of(numbers) { number < item.count.value() }
  claim items_fit(item, result) and item_numbers(item, result) == values_of(numbers)

  numbers.map(number => item.value_at(number))
}

// It works from the end, so that a mismatch names the last item that doesn't fit.
fn pack_each(item: Shape, values: [Value]) -> List<Number> fails Mismatch {
  claim succeeds == items_fit(item, values)
  claim if succeeds { values_of(result) == item_numbers(item, values) }

  var numbers = List.filled(values.size, Number(0))
  for at, value in reverse values {
    invariant numbers.size == values.size and every i in at..values.size {
      item.fits(values[i]) and numbers[i].value() == item.number_of(values[i])
    }

    numbers[at] = item.pack(value) catch e { fail e.inside("[{at}]") }
  }

  numbers
}

fn check_rising(numbers: [Number]) fails Mismatch {
  claim succeeds == sets.is_rising(values_of(numbers))

  for at in reverse 1..numbers.size {
    if numbers[at - 1].is_below(numbers[at]) { continue }
    problem: Problem = if numbers[at - 1] == numbers[at] { :repeated_item } else { :out_of_order }
    fail Mismatch { path: "[{at}]", problem }
  }
}

fn check_distinct(numbers: [Number]) fails Mismatch {
  claim succeeds == are_distinct(values_of(numbers))

  var seen = Set<Number>(), last_repeat: Int? = none
  for at, number in numbers {
    invariant every other: Number { seen.has(other) == numbers[..at].has(other) }
    invariant (last_repeat is none) == are_distinct(numbers[..at])

    if not seen.add(number) { last_repeat = at }
  }

  proof repeats_are_by_value(numbers)
  if last_repeat is some(at) { fail Mismatch { path: "[{at}]", problem: :repeated_item } }
}

// The claims above are written in terms of these definitions.

spec fn Selection.fits(self, values: [Value]) -> Bool {
  @min_size <= values.size <= @max_size
    and items_fit(@item, values)
    and @style.allows(@item, values)
}

spec fn Style.allows(self, item: Shape, values: [Value]) -> Bool {
  match self {
    :set => sets.is_rising(item_numbers(item, values))
    :arrangement => are_distinct(values)
  }
}

spec fn item_numbers(item: Shape, values: [Value]) -> [Int] {
  claim result.size == values.size
  claim every at in 0..values.size { result[at] == item.number_of(values[at]) }

  if values.size == 0 { return [] }
  [item.number_of(values[0])] + item_numbers(item, values[1..])
}

// Users store these numbers, so this order can't change.
spec fn Selection.number_of(self, values: [Value]) -> Int {
  numbers = item_numbers(@item, values)
  @count_shorter(values.size) + match @style {
    :set => sets.set_rank(numbers)
    :arrangement => arrangements.arrangement_rank(@item.count.value(), numbers)
  }
}

// How many of the values have fewer than `size` items.
spec fn Selection.count_shorter(self, size: Int) -> Int {
  selections_count(@style, @item.count.value(), @min_size, size - 1)
}

spec fn Selection.has_run(self, run: Run) -> Bool {
  @min_size <= run.size <= @max_size
    and run.start.value() == @count_shorter(run.size)
    and run.count.value() == @style.count(@item.count.value(), run.size)
}

spec fn selections_count(style: Style, radix: Int, min_size: Int, max_size: Int) -> Int {
  claim radix < 0 or result >= 0
  decreases max(max_size - min_size + 1, 0)

  if max_size < min_size { return 0 }
  selections_count(style, radix, min_size, max_size - 1) + style.count(radix, max_size)
}

spec fn Style.count(self, radix: Int, size: Int) -> Int {
  match self {
    :set => choose(radix, size)
    :arrangement => arrangements.falling(radix, size)
  }
}

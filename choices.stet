// A choice among named cases, each of which is a label or holds a value.
part of radix

// Each case has a run of numbers, which begins at its entry in `starts`. `with_payloads` has the
// positions of the cases that hold a value, so that a report never has to pass over the labels.
type Choice {
  cases: List<Case>,
  starts: List<Number>,
  positions: Map<Text, Size>,
  with_payloads: List<Size>,
}
  claim @starts.size == @cases.size
  claim every at, start in @starts { start.value() == cases_count(@cases[..at]) }
  claim every at, case in @cases { @positions.get(case.name) == at }
  claim every name, at in @positions { at < @cases.size and @cases[at].name == name }
  claim are_payloads(@cases, @with_payloads)

inline fn choice_shape(take cases: List<Case>) -> Shape fails BadShape {
  claim succeeds == ((old cases).size > 0 and are_distinct((old cases).map(case => case.name)))
  claim if succeeds {
    result.kind is :choice(own) and identical(own.cases, old cases)
  }

  if cases.is_empty() { fail :no_cases }
  var starts = List<Number>(), positions = Map<Text, Size>(), count = Number(0)
  for at, case in cases {
    // `positions` has just the earlier cases' names, each with its position.
    invariant every name, i in positions { i < at and cases[i].name == name }
    invariant every i in 0..at { positions.get(cases[i].name) == i }

    if positions.has(case.name) { fail :repeated_name(case.name) }
    positions[case.name] = at
    starts.push(count)
    count = count.plus(case.payload?.count else Number(1))
  }

  with_payloads = find_payloads(cases)
  choice = Choice { cases, starts, positions, with_payloads }
  exact_bit_field_bits = compute_choice_bit_field_bits(choice)
  Shape { kind: Frozen.of(:choice(choice)), count, exact_bit_field_bits }
}

fn find_payloads(cases: [Case]) -> List<Size> {
  claim are_payloads(cases, result)

  var found = List<Size>()
  for at, case in cases {
    if case.payload is not none { found.push(at) }
  }

  found
}

fn Choice.position(self, name: Str) -> Size fails Mismatch {
  @positions.get(name) else fail Mismatch { problem: :unknown_case(name) }
}

inline fn Choice.pack_label(self, name: Str) -> Number fails Mismatch {
  claim succeeds == @fits(:label(name))
  claim if succeeds { result.value() == @number_of(:label(name)) }

  at = @position(name)
  if @cases[at].payload is not none {
    fail Mismatch { path: name, problem: :wrong_kind("a case with a value") }
  }

  @starts[at]
}

// This and `unpack` are inline, so that each level of nested choices takes just one stack frame.
inline fn Choice.pack_case(self, name: Str, held: Value) -> Number fails Mismatch {
  claim succeeds == @fits(:case(name, held))
  claim if succeeds { result.value() == @number_of(:case(name, held)) }

  at = @position(name)
  payload = @cases[at].payload else fail Mismatch { path: name, problem: :wrong_kind("a label") }
  @starts[at].plus(payload.pack(held) catch e { fail e.inside(name) })
}

inline fn Choice.unpack(self, number: Number) -> Value {
  proved require number.value() < cases_count(@cases)
  claim @fits(result) and @number_of(result) == number.value()

  at = @starts.partition_point(start => not number.is_below(start)) - 1
  case = @cases[at]
  payload = case.payload else return :label(case.name)
  :case(case.name, payload.value_at(number.minus(@starts[at])))
}

fn Choice.parts(self) -> List<Part> {
  claim identical(result, payloads(@cases))

  @with_payloads.map(at => {
    Part { name: @cases[at].name, shape: @cases[at].payload else panic("the case holds a value") }
  })
}

// The claims above are written in terms of these definitions.

spec fn Choice.fits(self, value: Value) -> Bool {
  match value {
    :label(name) => @positions.get(name) is some(at) and @cases[at].payload is none
    :case(name, held) => @positions.get(name) is some(at)
      and @cases[at].payload is some(payload)
      and payload.fits(held)
    else => false
  }
}

spec fn case_fits(case: Case, value: Value) -> Bool {
  match value {
    :label(name) => name == case.name and case.payload is none
    :case(name, held) => name == case.name and case.payload is some(payload) and payload.fits(held)
    else => false
  }
}

// Users store these numbers, so this order can't change.
spec fn Choice.number_of(self, value: Value) -> Int {
  match value {
    :label(name) => {
      at = @positions.get(name) else return 0
      @starts[at].value()
    }
    :case(name, held) => {
      at = @positions.get(name) else return 0
      payload = @cases[at].payload else return 0
      @starts[at].value() + payload.number_of(held)
    }
    else => 0
  }
}

spec fn case_count(case: Case) -> Int {
  claim result > 0

  if case.payload is some(payload) { payload.count.value() } else { 1 }
}

spec fn cases_count(cases: [Case]) -> Int { cases.sum(case => case_count(case)) }

spec fn payloads(cases: [Case]) -> [Part] {
  claim result.size <= cases.size

  last = cases.last() else return []
  others = payloads(cases[..cases.size - 1])
  shape = last.payload else return others
  others + [Part { name: last.name, shape }]
}

// Whether `positions` picks out the cases that hold a value, in their order.
spec fn are_payloads(cases: [Case], positions: [Size]) -> Bool {
  positions.size == payloads(cases).size and every i, at in positions {
    at < cases.size
      and cases[at].payload is some(shape)
      and identical(payloads(cases)[i], Part { name: cases[at].name, shape })
  }
}

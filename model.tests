// A slow, plain model of the package, written from README.md. It has its own description of a
// shape, and calls the package only to build a shape or find a place.
import big { Nat }
import ./radix { Place, Shape, Value }

// A field or a case is named after its position.
pub type Plan =
  | range(Int, Int)
  | ranges(List<(Int, Int)>)
  | flag
  | optional(Plan)
  | record(List<Plan>)
  | choice(List<Plan?>)
  | list(Plan, Size, Size)
  | set(Plan, Size, Size)
  | arrangement(Plan, Size, Size)

pub fn name_of(at: Int) -> Text { "n{at}" }

pub fn build(plan: Plan) -> Shape fails radix.BadShape {
  match plan {
    :range(low, high) => radix.range(low, high)
    :ranges(bounds) => radix.ranges(bounds)
    :flag => radix.flag()
    :optional(inner) => radix.optional(build(inner))
    :record(fields) =>
      radix.record(List.filled_by(fields.size, at => radix.field(name_of(at), build(fields[at]))))
    :choice(cases) => radix.choice(List.filled_by(cases.size, at => {
      if cases[at] is some(payload) {
        radix.case(name_of(at), build(payload))
      } else {
        radix.label(name_of(at))
      }
    }))
    :list(item, min_size, max_size) => radix.list(build(item), min_size, max_size)
    :set(item, min_size, max_size) => radix.set(build(item), min_size, max_size)
    :arrangement(item, min_size, max_size) => radix.arrangement(build(item), min_size, max_size)
  }
}

// Lists every value, in the order of their numbers, without any arithmetic.
pub fn all_values(plan: Plan) -> List<Value> {
  match plan {
    :range(low, high) => List.filled_by(high - low + 1, at => Value.int(low + at))
    :ranges(bounds) => bounds.flat_map(((low, high)) => all_values(:range(low, high)))
    :flag => [:flag(false), :flag(true)]
    :optional(inner) => [Value.absent] + all_values(inner).map(held => Value.present(held))
    :record(fields) => combinations(fields).map(values => Value.record(values))
    :choice(cases) => {
      var values = List<Value>()
      for at, case in cases {
        if case is some(payload) {
          for held in all_values(payload) { values.push(:case(name_of(at), held)) }
        } else {
          values.push(:label(name_of(at)))
        }
      }

      values
    }
    :list(item, min_size, max_size) => {
      var values = List<Value>()
      for size in min_size..=max_size {
        for items in combinations(List.filled(size, item)) { values.push(:list(items)) }
      }

      values
    }
    :set(item, min_size, max_size) => {
      if max_size == 0 { return [:list([])] }  // The item may have too many values to list.
      order = all_values(item)
      all_values(:arrangement(item, min_size, max_size))
        .filter(value => items_of(value).map(held => order.find(held) else -1).is_sorted())
    }
    :arrangement(item, min_size, max_size) =>
      all_values(:list(item, min_size, max_size)).filter(value => not has_repeat(items_of(value)))
  }
}

pub fn items_of(value: Value) -> List<Value> {
  :list(items) = value else panic("it's a list")
  items
}

fn has_repeat(items: [Value]) -> Bool { items.any(item => items.count(other => other == item) > 1) }

// The first part changes fastest.
fn combinations(parts: [Plan]) -> List<List<Value>> {
  [first, ..] = parts else return [[]]
  firsts = all_values(first)
  combinations(parts[1..]).flat_map(rest => firsts.map(value => [value] + rest))
}

pub fn count(plan: Plan) -> Nat {
  match plan {
    :range(low, high) => distance(low, high).add(Nat.from_u64(1))
    :ranges(bounds) => sum_over(0, bounds.size - 1, at => count(:range(bounds[at].0, bounds[at].1)))
    :flag => Nat.from_u64(2)
    :optional(inner) => count(inner).add(Nat.from_u64(1))
    :record(fields) => {
      var product = Nat.from_u64(1)
      for field in fields { product = product.mul(count(field)) }
      product
    }
    :choice(cases) => count_cases(cases)
    :list(item, min_size, max_size) => count_sizes(item, min_size, max_size)
    :set(item, min_size, max_size) => sum_over(min_size, max_size, size => sets(count(item), size))
    :arrangement(item, min_size, max_size) =>
      sum_over(min_size, max_size, size => arrangements(count(item), size))
  }
}

fn sum_over(first: Int, last: Int, term: fn(Int) -> Nat) -> Nat {
  var sum = Nat.zero()
  for at in first..=last { sum = sum.add(term(at)) }
  sum
}

fn nat(n: Int) -> Nat { Nat.from_u64(u64(n)) }

// Each item has one choice fewer than the one before.
fn arrangements(choices: Nat, size: Int) -> Nat {
  var product = nat(1)
  for used in 0..size {
    product = product.mul(choices.checked_sub(nat(used)) else return nat(0))
  }

  product
}

// Just one of each set's orders is lowest first.
fn sets(choices: Nat, size: Int) -> Nat {
  orders = arrangements(nat(size), size)
  (arrangements(choices, size).div_rem(orders) else panic("a set has an order")).quotient
}

fn count_cases(cases: [Plan?]) -> Nat {
  var sum = Nat.zero()
  for case in cases {
    sum = sum.add(case.map(payload => count(payload)) else Nat.from_u64(1))
  }

  sum
}

fn count_sizes(item: Plan, min_size: Int, max_size: Int) -> Nat {
  item_count = count(item)
  var sum = Nat.zero()
  for size in min_size..=max_size { sum = sum.add(item_count.pow(size)) }
  sum
}

fn distance(low: Int, high: Int) -> Nat { Nat.from_u64(u64(i128(high) - low)) }

// Counts the values that come before this one, for plans that are too large to list.
pub fn position(plan: Plan, value: Value) -> Nat {
  match (plan, value) {
    (:range(low, _), :int(n)) => distance(low, n)
    (:ranges(bounds), :int(n)) => {
      at = bounds.find_where(((low, high)) => low <= n <= high) else panic("a range has it")
      count(:ranges(copy bounds[..at])).add(distance(bounds[at].0, n))
    }
    (:flag, :flag(is_set)) => Nat.from_u64(u64(Int(is_set)))
    (:optional(_), :absent) => Nat.zero()
    (:optional(inner), :present(held)) => position(inner, held).add(Nat.from_u64(1))
    (:record(fields), :record(values)) => weighted_sum(fields, values)
    (:choice(cases), :label(name)) => count_cases(cases[..position_of(name)])
    (:choice(cases), :case(name, held)) => {
      at = position_of(name)
      count_cases(cases[..at]).add(position(cases[at] else panic("it has a payload"), held))
    }
    (:list(item, min_size, _), :list(values)) => {
      shorter = count_sizes(item, min_size, values.size - 1)
      shorter.add(weighted_sum(List.filled(values.size, item), values))
    }

    // An earlier value of the same size has a lower item at some index, and the same ones after it.
    (:set(item, min_size, _), :list(values)) => {
      choices = count(item)
      shorter = sum_over(min_size, values.size - 1, size => sets(choices, size))
      shorter.add(sum_over(0, values.size - 1, at => sets(position(item, values[at]), at + 1)))
    }
    (:arrangement(item, min_size, _), :list(values)) => {
      (choices, positions) = (count(item), values.map(held => position(item, held)))
      shorter = sum_over(min_size, values.size - 1, size => arrangements(choices, size))
      shorter.add(sum_over(0, values.size - 1, at => {
        taken = positions[at + 1..].count(other => other.compare(positions[at]) < 0)
        lower = positions[at].checked_sub(nat(taken)) else panic("no item repeats")
        left = choices.checked_sub(nat(values.size - at)) else panic("no item repeats")
        lower.mul(arrangements(left, at))
      }))
    }
    else => panic("the value fits the plan")
  }
}

pub fn position_of(name: Str) -> Int { name[1..].to_int() else panic("it came from name_of") }

fn weighted_sum(parts: [Plan], values: [Value]) -> Nat {
  var sum = Nat.zero(), weight = Nat.from_u64(1)
  for at, part in parts {
    sum = sum.add(weight.mul(position(part, values[at])))
    weight = weight.mul(count(part))
  }

  sum
}

// How many bits a value fills when it's written as ordinary bit fields, one after another.
pub fn written_bits(plan: Plan, value: Value) -> Int {
  match (plan, value) {
    (:range(_, _), _) | (:flag, _) => whole_bits(count(plan))
    (:ranges(bounds), _) => {
      ends = bounds.flat_map(((low, high)) => [low, high]).sorted()
      written_bits(:range(ends[0], ends[ends.size - 1]), value)
    }
    (:optional(_), :absent) => 1
    (:optional(inner), :present(held)) => 1 + written_bits(inner, held)
    (:record(fields), :record(values)) =>
      List.filled_by(fields.size, at => written_bits(fields[at], values[at])).sum()
    (:choice(cases), :label(_)) => tag_bits(cases.size)
    (:choice(cases), :case(name, held)) => {
      payload = cases[position_of(name)] else panic("it has a payload")
      tag_bits(cases.size) + written_bits(payload, held)
    }
    (:list(item, min_size, max_size), :list(values)) =>
      tag_bits(max_size - min_size + 1) + values.sum(held => written_bits(item, held))
    (:set(item, min_size, max_size), _) => {
      as_list = Plan.arrangement(item, min_size, max_size)
      if count(item).to_u64() is some(mask_bits) and mask_bits < u64(most_bits(as_list)) {
        Int(mask_bits)
      } else {
        written_bits(as_list, value)
      }
    }

    // Every item gets the room that it would have in a list, though they can't all be the longest.
    (:arrangement(item, min_size, max_size), :list(values)) =>
      tag_bits(max_size - min_size + 1) + values.size * most_bits(item)
    else => panic("the value fits the plan")
  }
}

fn most_bits(plan: Plan) -> Int { written_bits(plan, longest_value(plan)) }

// A value that fills as many bit fields as any, for plans that are too large to list. It's only for
// measuring, since its sets and arrangements have repeats.
pub fn longest_value(plan: Plan) -> Value {
  match plan {
    :range(_, high) => :int(high)
    :ranges(bounds) => :int(bounds[0].1)
    :flag => :flag(true)
    :optional(inner) => :present(longest_value(inner))
    :record(fields) => :record(fields.map(field => longest_value(field)))
    :choice(cases) => {
      values = List.filled_by(cases.size, at => {
        payload = cases[at] else return Value.label(name_of(at))
        Value.case(name_of(at), longest_value(payload))
      })

      values.max_by(value => written_bits(plan, value)) else panic("a choice has a case")
    }
    :list(item, _, max_size) | :set(item, _, max_size) | :arrangement(item, _, max_size) =>
      :list(List.filled(max_size, longest_value(item)))
  }
}

fn tag_bits(tags: Int) -> Int { whole_bits(Nat.from_u64(u64(tags))) }

// Adds bits until there's a pattern for each value.
fn whole_bits(values: Nat) -> Int {
  var bits = 0, patterns = Nat.from_u64(1)
  while patterns.compare(values) < 0 {
    bits += 1
    patterns = patterns.add(patterns)
  }

  bits
}

pub fn lowest_first(item: Plan, values: [Value]) -> List<Value> {
  var pairs = values.map(value => (position(item, value), value))
  pairs.sort_with((a, b) => a.0.compare(b.0) < 0)
  pairs.map(pair => pair.1)
}

// One turn on the way from a value to a part of it.
pub type Turn = field(Int) | inner | case(Int) | item(Int)

pub fn find_place(shape: Shape, path: [Turn]) -> Place {
  var place = shape.place()
  for turn in path {
    place = match turn {
      :field(at) => place.field(name_of(at))
      :inner => place.inner()
      :case(at) => place.case(name_of(at))
      :item(at) => place.item(at)
    }
  }

  place
}

pub fn part_of(value: Value, path: [Turn]) -> Value? {
  [turn, ..] = path else return value
  match (turn, value) {
    (:field(at), :record(values)) | (:item(at), :list(values)) =>
      part_of(try values.get(at), path[1..])
    (:inner, :present(held)) => part_of(held, path[1..])
    (:case(at), :case(name, held)) if name == name_of(at) => part_of(held, path[1..])
    else => none
  }
}

// The value has to have that part already.
pub fn with_part(value: Value, path: [Turn], part: Value) -> Value {
  [turn, ..] = path else return part
  match (turn, value) {
    (:field(at), :record(values)) =>
      :record(values[..at] + [with_part(values[at], path[1..], part)] + values[at + 1..])
    (:item(at), :list(values)) =>
      :list(values[..at] + [with_part(values[at], path[1..], part)] + values[at + 1..])
    (:inner, :present(held)) => :present(with_part(held, path[1..], part))
    (:case(_), :case(name, held)) => :case(name, with_part(held, path[1..], part))
    else => panic("the value has the part")
  }
}

// Every part of a plan at any depth, with the way to it. Each comes just before those inside it.
// The first item of a list, a set or an arrangement stands for all of them.
pub fn all_parts(plan: Plan) -> List<(List<Turn>, Plan)> {
  var parts = List<(List<Turn>, Plan)>()
  for (turn, inner) in turns_from(plan) {
    parts.push(([turn], inner))
    for (rest, part) in all_parts(inner) { parts.push(([turn] + rest, part)) }
  }

  parts
}

// The parts that have rows in a full report. What an optional part holds shares that part's row.
pub fn parts_with_rows(plan: Plan) -> List<(List<Turn>, Plan)> {
  all_parts(plan).filter(((path, _)) => path.last() != Turn.inner)
}

pub fn level_of(path: [Turn]) -> Int { path.count(turn => turn != Turn.inner) }

// Those that a report lists. It drops the deepest level until the rest fit, or only level 1 is
// left.
pub fn listed_parts(plan: Plan) -> List<(List<Turn>, Plan)> {
  var parts = parts_with_rows(plan)
  while parts.size > 10_000 and deepest_level(parts) > 1 {
    deepest = deepest_level(parts)
    parts.retain(((path, _)) => level_of(path) < deepest)
  }

  parts
}

pub fn deepest_level(parts: [(List<Turn>, Plan)]) -> Int {
  parts.map(((path, _)) => level_of(path)).max() else 0
}

fn turns_from(plan: Plan) -> List<(Turn, Plan)> {
  match plan {
    :range(_, _) | :ranges(_) | :flag => []
    :optional(inner) => [(Turn.inner, inner)]
    :record(fields) => List.filled_by(fields.size, at => (Turn.field(at), fields[at]))
    :choice(cases) => {
      var turns = List<(Turn, Plan)>()
      for at, case in cases {
        if case is some(payload) { turns.push((Turn.case(at), payload)) }
      }

      turns
    }
    :list(item, _, _) | :set(item, _, _) | :arrangement(item, _, _) => [(Turn.item(0), item)]
  }
}

// Spells a path as in "n0[2].n1", or without the indexes, as in "n0[].n1".
pub fn path_text(path: [Turn], shows_indexes: Bool) -> Text {
  pieces = path.map(turn => match turn {
    :field(at) | :case(at) => ".{name_of(at)}"
    :inner => ""
    :item(at) => if shows_indexes { "[{at}]" } else { "[]" }
  })

  pieces.join("").trim_prefix(".")
}

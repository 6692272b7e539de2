// Draws random plans, values and paths, for the tests that compare the package with the model.
import random { Rng }
import ./model { Plan, Turn }
import ./radix { Value }

// A plan with few enough values to list.
pub fn small_plan(edit rng: Rng) -> Plan {
  loop {
    plan = draw_plan(edit rng, 3, 3, [(0, 0), (0, 1), (-1, 1), (1, 5)])
    if model.count(plan).to_u64() is some(n) and 4 <= n <= 400 { return plan }
  }
}

// A plan that often needs several words, with ranges on both sides of a word's limit.
pub fn large_plan(edit rng: Rng) -> Plan {
  (least, most) = (Int.min_value(), Int.max_value())
  ranges = [(7, 7), (1, 5), (-3, 252), (0, 999_999), (1, 1 << 32), (least, most - 1), (least, most)]
  draw_plan(edit rng, 3, 7, ranges)
}

pub fn any_plan(edit rng: Rng, is_large: Bool) -> Plan {
  if is_large { large_plan(edit rng) } else { small_plan(edit rng) }
}

fn draw_plan(edit rng: Rng, depth: Int, width: Int, ranges: [(Int, Int)]) -> Plan {
  match if depth == 0 { rng.below(4) } else { rng.below(15) } {
    0 | 1 => {
      (low, high) = ranges[rng.below(ranges.size)]
      :range(low, high)
    }
    2 => :flag
    3 => draw_ranges(edit rng, ranges[rng.below(ranges.size)], width)
    4 | 5 => :optional(draw_plan(edit rng, depth - 1, width, ranges))
    6 | 7 => :record(
      List.filled_by(rng.below(width + 1), _ => draw_plan(edit rng, depth - 1, width, ranges))
    )
    8 | 9 => :choice(List.filled_by(1 + rng.below(width), _ => {
      if rng.below(3) == 0 { none } else { some(draw_plan(edit rng, depth - 1, width, ranges)) }
    }))
    10 | 11 => {
      max_size = rng.below(width + 1)
      :list(draw_plan(edit rng, depth - 1, width, ranges), rng.below(max_size + 1), max_size)
    }
    else => draw_selection(edit rng, draw_plan(edit rng, depth - 1, width, ranges), width)
  }
}

// Cuts a range into at most `width` pieces, with or without gaps, and shuffles them.
fn draw_ranges(edit rng: Rng, whole: (Int, Int), width: Int) -> Plan {
  var pieces = List<(Int, Int)>(), low = whole.0
  while pieces.size < width - 1 and low < whole.1 {
    high = draw_int(edit rng, low, whole.1 - 1)
    pieces.push((low, high))
    low = draw_int(edit rng, high + 1, whole.1)
  }

  pieces.push((low, whole.1))
  rng.shuffle(edit pieces)
  :ranges(pieces)
}

// A set or an arrangement of `item`, with at most `width` items.
pub fn draw_selection(edit rng: Rng, item: Plan, width: Int) -> Plan {
  most = if model.count(item).to_u64() is some(n) and n < u64(width) { Int(n) } else { width }
  max_size = rng.below(most + 1)
  min_size = rng.below(max_size + 1)
  if rng.below(2) == 0 {
    :set(item, min_size, max_size)
  } else {
    :arrangement(item, min_size, max_size)
  }
}

// It leans toward the ends of the range, where carries and borrows happen.
fn draw_int(edit rng: Rng, low: Int, high: Int) -> Int {
  between = Int(low + (i128(high) - low) * rng.below(1 << 30) / (1 << 30))
  [low, high, between][rng.below(3)]
}

pub fn draw_value(edit rng: Rng, plan: Plan) -> Value {
  match plan {
    :range(low, high) => :int(draw_int(edit rng, low, high))
    :ranges(bounds) => {
      (low, high) = bounds[rng.below(bounds.size)]
      :int(draw_int(edit rng, low, high))
    }
    :flag => :flag(rng.below(2) == 1)
    :optional(inner) => if rng.below(4) == 0 {
      :absent
    } else {
      :present(draw_value(edit rng, inner))
    }
    :record(fields) => :record(fields.map(field => draw_value(edit rng, field)))
    :choice(cases) => {
      at = rng.below(cases.size)
      payload = cases[at] else return :label(model.name_of(at))
      :case(model.name_of(at), draw_value(edit rng, payload))
    }
    :list(item, min_size, max_size) => {
      size = min_size + rng.below(max_size - min_size + 1)
      :list(List.filled_by(size, _ => draw_value(edit rng, item)))
    }
    :set(item, min_size, max_size) => :list(
      model.lowest_first(
        item,
        model.items_of(draw_value(edit rng, :arrangement(item, min_size, max_size))),
      )
    )
    :arrangement(item, min_size, max_size) => {
      size = min_size + rng.below(max_size - min_size + 1)
      var items = List<Value>()
      while items.size < size { items.push_unique(draw_value(edit rng, item)) }
      :list(items)
    }
  }
}

pub fn shuffle_sets(edit rng: Rng, plan: Plan, value: Value) -> Value {
  match (plan, value) {
    (:optional(inner), :present(held)) => :present(shuffle_sets(edit rng, inner, held))
    (:record(fields), :record(values)) =>
      :record(List.filled_by(fields.size, at => shuffle_sets(edit rng, fields[at], values[at])))
    (:choice(cases), :case(name, held)) => {
      payload = cases[model.position_of(name)] else panic("it has a payload")
      :case(name, shuffle_sets(edit rng, payload, held))
    }
    (:list(item, _, _) | :set(item, _, _) | :arrangement(item, _, _), :list(values)) => {
      var items = values.map(held => shuffle_sets(edit rng, item, held))
      if plan is :set(_, _, _) { rng.shuffle(edit items) }
      :list(items)
    }
    else => copy value
  }
}

// Draws the way to a part, and returns that part's plan too.
pub fn draw_path(edit rng: Rng, plan: Plan) -> (List<Turn>, Plan) {
  (turn, inner) = match plan {
    :optional(inner) => (Turn.inner, inner)
    :record(fields) if not fields.is_empty() => {
      at = rng.below(fields.size)
      (Turn.field(at), fields[at])
    }
    :choice(cases) => {
      at = rng.below(cases.size)
      payload = cases[at] else return ([], plan)
      (Turn.case(at), payload)
    }
    :list(item, _, max_size) if max_size > 0 => (Turn.item(rng.below(max_size)), item)
    else => return ([], plan)
  }

  if rng.below(4) == 0 { return ([turn], inner) }
  (rest, last) = draw_path(edit rng, inner)
  ([turn] + rest, last)
}

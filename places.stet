// Reads or replaces one part of a packed value by arithmetic, without unpacking the rest.
part of radix

// Where one part of a shape is, within its numbers. Find it once, and use it on any number of that
// shape. `shape` is the part's own, and `weight` is what adding 1 to the part adds to the whole.
pub type Place { pub readonly shape: Shape, route: Route, weight: Number }
  claim if @route is :inside(outer, step) {
    is_step(outer.shape, step, @shape)
      and @weight.value() == outer.weight.value() * step.stride.value()
  } else {
    @weight.value() == 1
  }

type Route = whole | inside(Frozen<Place>, Step)
type Turn = field(Size) | inner | case(Text) | item(Size)

// How to get a part's number from the number of the value that holds it. The part is there if that
// number is from `start` up to `end`, and it's the digit whose weight is `stride`.
type Step { turn: Turn, start: Number, end: Number, stride: Number }

// The shape has no such part, in any of its values.
pub data NoSuchPart { wanted: Text }

pub NoSuchPart is Shown {
  fn text(self) -> Text { "the shape has no {@wanted}" }
}

// This value lacks the part, though other values of its shape have it.
pub data Missing {}

pub Missing is Shown {
  fn text(self) -> Text { "the packed value doesn't have that part" }
}

// The place of the value as a whole, from which its parts are found.
pub fn Shape.place(self) -> Place {
  claim identical(result.whole_shape(), self) and result.route is :whole

  Place { shape: self, route: :whole, weight: Number(1) }
}

// Short for `place().field(name)`.
pub fn Shape.field(self, name: Str) -> Place fails NoSuchPart {
  claim terminates
  claim never panics except ["deep recursion"]
  claim succeeds == (@kind is :record(fields) and fields.any(field => field.name == name))
  claim if succeeds { identical(result.whole_shape(), self) }
  claim if succeeds and @kind is :record(fields) {
    any at in 0..fields.size {
      fields[at].name == name
        and identical(result.shape, fields[at].shape)
        and result.is_inside(@place(), :field(at))
    }
  }

  @place().field(name)
}

// A field of a record.
pub fn Place.field(self, name: Str) -> Place fails NoSuchPart {
  claim terminates
  claim never panics except ["deep recursion"]
  claim succeeds == (@shape.kind is :record(fields) and fields.any(field => field.name == name))
  claim if succeeds and @shape.kind is :record(fields) {
    any at in 0..fields.size {
      fields[at].name == name and result.is_inside(self, :field(at))
    }
  }

  if @shape.kind is :record(fields) and fields.find_where(field => field.name == name) is some(at) {
    stride = compute_fields_count(fields[..at])
    step = Step { turn: :field(at), start: Number(0), end: @shape.count, stride }
    return @enter(step, fields[at].shape)
  }

  fail NoSuchPart { wanted: "field named \"{name}\"" }
}

// What an optional part holds when it's present.
pub fn Place.inner(self) -> Place fails NoSuchPart {
  claim terminates
  claim never panics except ["deep recursion"]
  claim succeeds == (@shape.kind is :optional(_))
  claim if succeeds { result.is_inside(self, :inner) }

  :optional(inner) = @shape.kind else fail NoSuchPart { wanted: "optional part" }
  @enter(Step { turn: :inner, start: Number(1), end: @shape.count, stride: Number(1) }, inner)
}

// What a choice holds when it's this case.
pub fn Place.case(self, name: Str) -> Place fails NoSuchPart {
  claim terminates
  claim never panics except ["deep recursion"]
  claim succeeds
    == (@shape.kind is :choice(choice)
      and choice.positions.get(name) is some(at)
      and choice.cases[at].payload is not none)
  claim if succeeds { result.is_inside(self, :case(name)) }

  if @shape.kind is :choice(choice)
      and choice.positions.get(name) is some(at)
      and choice.cases[at].payload is some(payload) {
    start = choice.starts[at]
    step = Step { turn: :case(name), start, end: start.plus(payload.count), stride: Number(1) }
    return @enter(step, payload)
  }

  fail NoSuchPart { wanted: "case named \"{name}\" that holds a value" }
}

// An item of a list, counting from 0. The items of a set or an arrangement have no places.
pub fn Place.item(self, at: Int) -> Place fails NoSuchPart {
  claim terminates
  claim never panics except ["deep recursion"]
  claim succeeds == (@shape.kind is :list(_, _, max_size) and 0 <= at < max_size)
  claim if succeeds { result.is_inside(self, :item(at)) }

  if @shape.kind is :list(item, min_size, max_size) and 0 <= at < max_size {
    // The lists that are too short to have this item come first.
    start = compute_lists_count(item.count, min_size, at)
    step = Step { turn: :item(at), start, end: @shape.count, stride: item.count.pow(at) }
    return @enter(step, item)
  }

  fail NoSuchPart { wanted: "item {at}" }
}

fn Place.enter(self, take step: Step, shape: Shape) -> Place {
  proved require is_step(@shape, step, shape)

  weight = @weight.times(step.stride)
  Place { shape, route: :inside(Frozen.of(self), step), weight }
}

// Returns this part of the value that `whole` stands for. It's none if that value lacks the part,
// because an optional part is absent, a choice is another case or a list is too short.
pub fn Place.get(self, whole: Number) -> Value? fails TooLarge {
  claim terminates
  claim never panics except ["deep recursion"]
  claim succeeds == (whole.value() < @whole_shape().count.value())
  claim if succeeds { (result is none) == (@digit_of(whole.value()) is none) }
  claim if succeeds and result is some(part) {
    @shape.fits(part) and @digit_of(whole.value()) == @shape.number_of(part)
  }

  @shape.value_at(try @find_digit(whole))
}

// Returns the number of the value that has `part` here, and is otherwise the same as `whole`'s. A
// part that's missing can't be replaced, so replace the optional, choice or list around it.
pub fn Place.replace(self, whole: Number, part: Value) -> Number
    fails TooLarge | Missing | Mismatch {
  claim terminates
  claim never panics except ["deep recursion"]
  claim succeeds
    == (whole.value() < @whole_shape().count.value()
      and @digit_of(whole.value()) is not none
      and @shape.fits(part))
  claim (fails TooLarge) == (whole.value() >= @whole_shape().count.value())
  claim (fails Missing)
    == (whole.value() < @whole_shape().count.value() and @digit_of(whole.value()) is none)
  claim if succeeds and @digit_of(whole.value()) is some(digit) {
    result.value() == whole.value() + (@shape.number_of(part) - digit) * @weight.value()
  }

  before = @find_digit(whole) else fail Missing {}
  after = @shape.pack(part)
  proof digit_is_within_whole(self, whole.value())
  if after.is_below(before) {
    whole.minus(before.minus(after).times(@weight))
  } else {
    whole.plus(after.minus(before).times(@weight))
  }
}

// The part's own number, if it's there.
fn Place.find_digit(self, whole: Number) -> Number? fails TooLarge {
  claim succeeds == (whole.value() < @whole_shape().count.value())
  claim if succeeds { (result is none) == (@digit_of(whole.value()) is none) }
  claim if succeeds and result is some(digit) {
    digit.value() < @shape.count.value() and @digit_of(whole.value()) == digit.value()
  }

  :inside(outer, step) = @route else {
    @shape.check_number(whole)
    return copy whole
  }

  number = try outer.find_digit(whole)
  if number.is_below(step.start) or not number.is_below(step.end) { return none }
  (shifted, _) = number.minus(step.start).div_rem(step.stride)
  shifted.div_rem(@shape.count).1
}

// The claims above, and those in proved.stet, are written in terms of these definitions.

// The shape that this place was found in.
pub spec fn Place.whole_shape(self) -> Shape {
  if @route is :inside(outer, _) { outer.whole_shape() } else { @shape }
}

// This part of an unpacked value, found with no arithmetic.
pub spec fn Place.part_of(self, whole: Value) -> Value? {
  :inside(outer, step) = @route else return whole
  part_at(try outer.part_of(whole), step.turn)
}

spec fn part_at(value: Value, turn: Turn) -> Value? {
  match (turn, value) {
    (:field(at), :record(values)) | (:item(at), :list(values)) => if at < values.size {
      values[at]
    } else {
      none
    }
    (:inner, :present(held)) => held
    (:case(wanted), :case(name, held)) if name == wanted => held
    else => none
  }
}

// Whether two unpacked values are the same everywhere but here.
pub spec fn Place.is_only_difference(self, a: Value, b: Value) -> Bool {
  :inside(outer, step) = @route else return true
  outer.is_only_difference(a, b)
    and outer.part_of(a) is some(x)
    and outer.part_of(b) is some(y)
    and differ_only_at(x, y, step.turn)
}

spec fn differ_only_at(a: Value, b: Value, turn: Turn) -> Bool {
  match (turn, a, b) {
    (:field(at), :record(xs), :record(ys)) | (:item(at), :list(xs), :list(ys)) =>
      others_agree(xs, ys, at)
    (:inner, :present(_), :present(_)) => true
    (:case(_), :case(a_name, _), :case(b_name, _)) => a_name == b_name
    else => false
  }
}

spec fn others_agree(xs: [Value], ys: [Value], at: Int) -> Bool {
  xs.size == ys.size and every i in 0..xs.size { i == at or xs[i] == ys[i] }
}

spec fn Place.is_inside(self, outer: Place, turn: Turn) -> Bool {
  @route is :inside(own, step) and identical(own, Frozen.of(outer)) and step.turn == turn
}

// This part of a packed value.
pub spec fn Place.digit_of(self, whole: Int) -> Int? {
  :inside(outer, step) = @route else return whole
  digit_at(try outer.digit_of(whole), step, @shape)
}

spec fn digit_at(number: Int, step: Step, inner: Shape) -> Int? {
  if number < step.start.value() or number >= step.end.value() or step.stride.value() == 0 {
    return none
  }

  (number - step.start.value()) / step.stride.value() % inner.count.value()
}

// Whether a step has the right numbers for its turn, and leads from `outer` to `inner`.
spec fn is_step(outer: Shape, step: Step, inner: Shape) -> Bool {
  (start, end, stride) = (step.start.value(), step.end.value(), step.stride.value())
  (count, radix) = (outer.count.value(), inner.count.value())
  match (outer.kind, step.turn) {
    (:record(fields), :field(at)) => at < fields.size
      and identical(fields[at].shape, inner)
      and start == 0
      and end == count
      and stride == fields_count(fields[..at])
    (:optional(held), :inner) =>
      identical(held, inner) and start == 1 and end == count and stride == 1
    (:choice(choice), :case(name)) => choice.positions.get(name) is some(at)
      and identical(choice.cases[at].payload, some(inner))
      and start == choice.starts[at].value()
      and end == start + radix
      and stride == 1
    (:list(item, min_size, max_size), :item(at)) => at < max_size
      and identical(item, inner)
      and start == lists_count(radix, min_size, at)
      and end == count
      and stride == big.power(radix, at)
    else => false
  }
}

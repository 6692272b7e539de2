// Values, and what it means for one to fit a shape.
part of radix

// A record lists its fields' values in the order that its shape gives them. A set's or an
// arrangement's value is a list.
pub type Value =
  | int(Int)
  | flag(Bool)
  | absent
  | present(Value)
  | record(List<Value>)
  | label(Text)
  | case(Text, Value)
  | list(List<Value>)

pub Value is Shown {
  fn text(self) -> Text {
    match self {
      :int(n) => "int({n})"
      :flag(is_set) => "flag({is_set})"
      :absent => "absent"
      :present(held) => "present({held})"
      :record(values) => "record({values})"
      :label(name) => "label(\"{name}\")"
      :case(name, held) => "case(\"{name}\", {held})"
      :list(values) => "list({values})"
    }
  }
}

// A value doesn't fit its shape. `path` says where, as in "bag[2].kind", and is empty if it's the
// value as a whole.
pub data Mismatch { path: Text = "", problem: Problem }

pub type Problem =
  | wrong_kind(expected: Text)
  | out_of_range(found: Int, low: Int, high: Int)
  | unknown_case(Text)
  | wrong_size(found: Size, min_size: Size, max_size: Size)
  | repeated_item
  | out_of_order
  | no_such_item
  | in_no_range(found: Int)

pub Mismatch is Shown {
  fn text(self) -> Text {
    reason = match @problem {
      :wrong_kind(expected) => "expected {expected}"
      :out_of_range(found, low, high) => "expected {bounds_text(low, high)}, but found {found}"
      :unknown_case(name) => "there's no case named \"{name}\""
      :wrong_size(found, min_size, max_size) => {
        "expected a size of {bounds_text(min_size, max_size)}, but found {found}"
      }
      :repeated_item => "the item is there already"
      :out_of_order => "the item is out of order"
      :no_such_item => "the item isn't there"
      :in_no_range(found) => "expected an integer in one of the ranges, but found {found}"
    }

    if @path.is_empty() { reason } else { "{@path}: {reason}" }
  }
}

fn Mismatch.inside(self, outer: Str) -> Mismatch {
  Mismatch { path: join_paths(outer, @path), problem: @problem }
}

fn join_paths(outer: Str, inner: Str) -> Text {
  needs_dot = not outer.is_empty() and not inner.is_empty() and not inner.starts_with("[")
  if needs_dot { "{outer}.{inner}" } else { "{outer}{inner}" }
}

fn bounds_text(low: Int, high: Int) -> Text {
  if low == high { "{low}" } else { "{low} to {high}" }
}

table Kind.noun(self) -> Str {
  :range(_, _)   => "an integer"
  :ranges(_)     => "an integer"
  :flag          => "a flag"
  :optional(_)   => "an optional part"
  :record(_)     => "a record"
  :choice(_)     => "a choice"
  :list(_, _, _) => "a list"
  :selection(_)  => "a list"
}

// Whether a value is one of those that the shape describes. Only a set's order depends on any
// number.
pub spec fn Shape.fits(self, value: Value) -> Bool {
  match (@kind, value) {
    (:range(low, high), :int(n)) => low <= n <= high
    (:ranges(several), :int(n)) => in_any_range(several.bounds, n)
    (:flag, :flag(_)) => true
    (:optional(_), :absent) => true
    (:optional(inner), :present(held)) => inner.fits(held)
    (:record(fields), :record(values)) => fields_fit(fields, values)
    (:choice(choice), _) => choice.fits(value)
    (:list(item, min_size, max_size), :list(values)) =>
      min_size <= values.size <= max_size and items_fit(item, values)
    (:selection(selection), :list(values)) => selection.fits(values)
    else => false
  }
}

spec fn fields_fit(fields: [Field], values: [Value]) -> Bool {
  values.size == fields.size and every at in 0..values.size { fields[at].shape.fits(values[at]) }
}

spec fn items_fit(item: Shape, values: [Value]) -> Bool {
  every value in values { item.fits(value) }
}

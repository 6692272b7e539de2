// Looks for, adds or removes one item of a set or an arrangement, within a packed value.
//
// An item isn't a digit of its own, so each call unpacks the set or arrangement, and no other part.
part of radix

// Whether the set or arrangement here has this item.
pub fn Place.has(self, whole: Number, item: Value) -> Bool
    fails NoSuchPart | TooLarge | Missing | Mismatch {
  claim terminates
  claim never panics except ["deep recursion", "deep values"]
  claim (fails NoSuchPart) == (@shape.kind is not :selection(_))
  claim (fails TooLarge) == (@shape.kind is :selection(_) and @is_too_large(whole))
  claim (fails Missing) == (@shape.kind is :selection(_) and @is_missing(whole))
  claim every value: Value {
    if @shape.kind is :selection(own)
        and @stands_for(whole, value)
        and @part_of(value) is some(:list(items)) {
      succeeds == own.item.fits(item) and if succeeds { result == items.has(item) }
    }
  }

  selection = @selection()
  items = @items(whole)
  _ = selection.item.pack(item)
  items.has(item)
}

// Returns the number with this item added, in its order in a set, and last in an arrangement.
pub fn Place.add(self, whole: Number, item: Value) -> Number
    fails NoSuchPart | TooLarge | Missing | Mismatch {
  claim terminates
  claim never panics except ["deep recursion", "deep values"]
  claim (fails NoSuchPart) == (@shape.kind is not :selection(_))
  claim (fails TooLarge) == (@shape.kind is :selection(_) and @is_too_large(whole))
  claim (fails Missing) == (@shape.kind is :selection(_) and @is_missing(whole))
  claim every before: Value {
    if @shape.kind is :selection(own)
        and @stands_for(whole, before)
        and @part_of(before) is some(:list(items)) {
      succeeds == (own.item.fits(item) and not items.has(item) and items.size < own.max_size)
        and if succeeds { not @is_too_large(result) }
    }
  }

  // The new value has the item, and is otherwise the old one.
  claim every before: Value {
    every after: Value {
      if succeeds and @stands_for(whole, before) and @stands_for(result, after) {
        @is_only_difference(before, after)
          and @part_of(before) is some(:list(fewer))
          and @part_of(after) is some(:list(more))
          and has_one_more(more, item, fewer)
          and (@shape.kind is :selection(Selection { style: :set, .. }) or more.last() == item)
      }
    }
  }

  selection = @selection()
  @replace_items(whole, selection.with_item(@items(whole), item))
}

// Returns the number without this item. The others keep their order.
pub fn Place.remove(self, whole: Number, item: Value) -> Number
    fails NoSuchPart | TooLarge | Missing | Mismatch {
  claim terminates
  claim never panics except ["deep recursion", "deep values"]
  claim (fails NoSuchPart) == (@shape.kind is not :selection(_))
  claim (fails TooLarge) == (@shape.kind is :selection(_) and @is_too_large(whole))
  claim (fails Missing) == (@shape.kind is :selection(_) and @is_missing(whole))
  claim every before: Value {
    if @shape.kind is :selection(own)
        and @stands_for(whole, before)
        and @part_of(before) is some(:list(items)) {
      succeeds == (items.has(item) and items.size > own.min_size)
        and if succeeds { not @is_too_large(result) }
    }
  }

  // The new value lacks the item, and is otherwise the old one.
  claim every before: Value {
    every after: Value {
      if succeeds and @stands_for(whole, before) and @stands_for(result, after) {
        @is_only_difference(before, after)
          and @part_of(before) is some(:list(more))
          and @part_of(after) is some(:list(fewer))
          and has_one_more(more, item, fewer)
      }
    }
  }

  selection = @selection()
  @replace_items(whole, selection.without_item(@items(whole), item))
}

fn Place.selection(self) -> read Selection fails NoSuchPart {
  :selection(selection) = @shape.kind else fail NoSuchPart { wanted: "set or arrangement" }
  selection
}

fn Place.items(self, whole: Number) -> List<Value> fails TooLarge | Missing {
  proved require @shape.kind is :selection(_)
  claim (fails TooLarge) == @is_too_large(whole)
  claim (fails Missing) == @is_missing(whole)
  claim if succeeds and @shape.kind is :selection(own) { own.fits(result) }
  claim every value: Value {
    if @stands_for(whole, value) {
      succeeds == (@part_of(value) is not none)
        and if succeeds { @part_of(value) is some(:list(items)) and items == result }
    }
  }

  found = @get(whole)
  proof reads_every_value(self, whole, found)
  part = take found else fail Missing {}
  :list(items) = take part else panic("a selection's value is a list")
  items
}

fn Place.replace_items(self, whole: Number, take items: List<Value>) -> Number
    fails TooLarge | Missing | Mismatch {
  part = Value.list(items)
  changed = @replace(whole, part)
  proof replaces_in_every_value(self, whole, part, changed)
  changed
}

// This and `without_item` leave the size for `replace` to check.
fn Selection.with_item(self, take items: List<Value>, item: Value) -> List<Value> fails Mismatch {
  proved require @fits(items)
  claim succeeds == (@item.fits(item) and not (old items).has(item))
  claim if succeeds {
    has_one_more(result, item, old items) and (@style == :set or result.last() == item)
  }

  claim if succeeds { items_fit(@item, result) and @style.allows(@item, result) }

  number = @item.pack(item)
  if items.has(item) { fail Mismatch { problem: :repeated_item } }
  at = match @style {
    :set => pack_each(@item, items).partition_point(other => other.is_below(number))
    :arrangement => items.size
  }

  proof if at < items.size and @item.number_of(items[at]) == number.value() {
    number_is_unique(@item, items[at], item)
  }

  spec before = items
  items.insert(at, item)
  proof inserting_is_allowed(self, items, at, before)
  items
}

fn Selection.without_item(self, take items: List<Value>, item: Value) -> List<Value>
    fails Mismatch {
  proved require @fits(items)
  claim succeeds == (old items).has(item)
  claim if succeeds { has_one_more(old items, item, result) }
  claim if succeeds { items_fit(@item, result) and @style.allows(@item, result) }

  _ = @item.pack(item)
  at = items.find(item) else fail Mismatch { problem: :no_such_item }
  _ = items.remove(at)
  items
}

// The claims above are written in terms of these definitions.

// Whether `whole` is the number of this value, in the shape that the place was found in.
spec fn Place.stands_for(self, whole: Number, value: Value) -> Bool {
  @whole_shape().fits(value) and @whole_shape().number_of(value) == whole.value()
}

spec fn Place.is_too_large(self, whole: Number) -> Bool {
  whole.value() >= @whole_shape().count.value()
}

spec fn Place.is_missing(self, whole: Number) -> Bool {
  not @is_too_large(whole) and @digit_of(whole.value()) is none
}

// Whether taking `item` out of `more` leaves `fewer`, in the same order.
spec fn has_one_more(more: [Value], item: Value, fewer: [Value]) -> Bool {
  more.size == fewer.size + 1
    and any at in 0..more.size { more[at] == item and more.without(at) == fewer }
}

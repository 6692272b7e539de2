// Looks for, adds or removes one item of a set or an arrangement, within a packed value.
//
// An item isn't a digit of its own, so each call unpacks the set or arrangement, and no other part.
part of radix

// Whether the set or arrangement here has this item.
pub fn Place.has(self, whole: Number, item: Value) -> Bool
    fails NoSuchPart | TooLarge | Missing | Mismatch {
  claim terminates
  claim never panics except ["deep recursion", "deep values"]

  selection = @selection()
  items = @items(whole)
  _ = selection.item.pack(item)
  items.has(item)
}

// Returns the number with this item added, in its order in a set, and last in an arrangement.
pub fn Place.add(self, whole: Number, item: Value) -> Number
    fails NoSuchPart | TooLarge | Missing | Mismatch {
  claim terminates
  claim never panics except ["deep recursion", "deep values"]

  selection = @selection()
  @replace(whole, :list(selection.with_item(@items(whole), item)))
}

// Returns the number without this item. The others keep their order.
pub fn Place.remove(self, whole: Number, item: Value) -> Number
    fails NoSuchPart | TooLarge | Missing | Mismatch {
  claim terminates
  claim never panics except ["deep recursion", "deep values"]

  selection = @selection()
  @replace(whole, :list(selection.without_item(@items(whole), item)))
}

fn Place.selection(self) -> read Selection fails NoSuchPart {
  :selection(selection) = @shape.kind else fail NoSuchPart { wanted: "set or arrangement" }
  selection
}

fn Place.items(self, whole: Number) -> List<Value> fails TooLarge | Missing {
  proved require @shape.kind is :selection(_)

  part = @get(whole) else fail Missing {}
  :list(items) = take part else panic("a selection's value is a list")
  items
}

// This and `without_item` leave the size for `replace` to check.
fn Selection.with_item(self, take items: List<Value>, item: Value) -> List<Value> fails Mismatch {
  number = @item.pack(item)
  if items.has(item) { fail Mismatch { problem: :repeated_item } }
  at = match @style {
    :set => pack_each(@item, items).partition_point(other => other.is_below(number))
    :arrangement => items.size
  }

  items.insert(at, item)
  items
}

fn Selection.without_item(self, take items: List<Value>, item: Value) -> List<Value>
    fails Mismatch {
  _ = @item.pack(item)
  at = items.find(item) else fail Mismatch { problem: :no_such_item }
  _ = items.remove(at)
  items
}

// Shows that adding or removing an item leaves a valid value, and changes nothing else.
part of radix

// What `get` found is the part of the value that `whole` stands for.
proof fn reads_every_value(place: Place, whole: Number, found: Value?) {
  require (found is none) == (place.digit_of(whole.value()) is none)
  require if found is some(part) {
    place.shape.fits(part) and place.digit_of(whole.value()) == place.shape.number_of(part)
  }

  claim every value: Value {
    if place.stands_for(whole, value) { place.part_of(value) == found }
  } by {
    digit_is_the_part(place, value)
    if found is some(a) and place.part_of(value) is some(b) { number_is_unique(place.shape, a, b) }
  }
}

// What `replace` returned stands for the same value with the new part.
proof fn replaces_in_every_value(place: Place, whole: Number, part: Value, changed: Number) {
  require place.shape.fits(part)
  require place.digit_of(whole.value()) is some(digit)
    and changed.value()
      == whole.value() + (place.shape.number_of(part) - digit) * place.weight.value()

  claim every before: Value {
    if place.stands_for(whole, before) { not place.is_too_large(changed) }
  } by {
    number_is_in_range(place.shape, part)
    digit_is_the_part(place, before)
    whole_stays_in_range(place, before, place.change(before, part))
  }

  claim every before: Value {
    every after: Value {
      if place.stands_for(whole, before) and place.stands_for(changed, after) {
        place.is_only_difference(before, after) and place.part_of(after) == part
      }
    }
  } by {
    digit_is_the_part(place, before)
    digit_is_the_part(place, after)
    only_the_part_changes(place, before, after, place.change(before, part))
    if place.part_of(after) is some(found) { number_is_unique(place.shape, found, part) }
  }
}

proof fn inserting_is_allowed(selection: Selection, more: [Value], at: Int, fewer: [Value]) {
  spec item = selection.item

  require selection.fits(fewer), 0 <= at < more.size, more.without(at) == fewer
  require item.fits(more[at]), not fewer.has(more[at])
  require if selection.style == :set {
    (at == 0 or item.number_of(fewer[at - 1]) < item.number_of(more[at]))
      and (at == fewer.size or item.number_of(more[at]) < item.number_of(fewer[at]))
  }

  claim items_fit(item, more) and selection.style.allows(item, more)
}

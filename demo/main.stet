// Saves a game's hero in four bytes, and then changes the save without unpacking it.
import codec
import radix { Shape, Value, case, field, label, range }

fn hero_shape() -> Shape {
  item = radix.choice([label("key"), label("rope"), case("coins", range(1, 40))])
  radix.record([
    field("class", radix.labels(["knight", "mage", "thief"])),
    field("level", range(1, 20)),
    field("lives", range(0, 4)),
    field("pet", radix.optional(radix.labels(["cat", "owl"]))),
    field("bag", radix.list(item, 0, 4)),
  ])
}

fn main() {
  hero = hero_shape()
  Console.print("{hero.report()}\n")

  bag = Value.list([:label("rope"), :case("coins", :int(12))])
  packed = hero.pack(:record([:label("mage"), :int(7), :int(3), :absent, bag]))
  save = hero.to_bytes(packed)
  Console.print("Our hero is number {packed} of {hero.count}, and is saved as {codec.hex(save)}.")

  // Find each place once, and use it on any number of that shape.
  coins = hero.field("bag").item(1).case("coins")
  pet = hero.field("pet")

  var number = hero.from_bytes(save)
  if coins.get(number) is some(:int(count)) { number = coins.replace(number, :int(count + 5)) }
  number = pet.replace(number, :present(:label("owl")))
  Console.print("With five more coins and an owl, that's number {number}:")
  Console.print("  {hero.unpack(number)}")

  _ = coins.replace(number, :int(41)) catch e {
    Console.print("A purse of 41 coins is refused: {e}.")
  }
}

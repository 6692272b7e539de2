test "a value prints much as it's written" {
  items = Value.list([:label("key"), :case("coins", :int(-3))])
  value = Value.record([:absent, :present(:flag(true)), items])
  expect "{value}"
    == `record([absent, present(flag(true)), list([label("key"), case("coins", int(-3))])])`
}

// What several files of tests share. What they share with the scripts is in test/fixtures.stet.
import ./radix { Number, Shape, Value }

// A few words, so that a number made from them is sometimes one word and sometimes wide.
pub type Limbs = List<u64> where it.size <= 4

pub fn numbers(words: [u64]) -> List<Number> { words.map(word => Number(word)) }

// The value of a list, a set or an arrangement of integers.
pub fn ints(items: [Int]) -> Value { :list(items.map(n => Value.int(n))) }

// The message that packing fails with, or none if it succeeds.
pub fn refusal(shape: Shape, value: Value) -> Text? {
  _ = shape.pack(value) catch e { return "{e}" }
  none
}

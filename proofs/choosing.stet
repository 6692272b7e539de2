// Lemmas about how many ways there are to choose.
part of binomials

internal proof fn choose_one_more(n: Int, k: Int) {
  require n >= 0, k >= 0

  claim choose(n, k + 1) * (k + 1) == choose(n, k) * (n - k)

  if n > 0 {
    choose_one_more(n - 1, k)
    if k > 0 { choose_one_more(n - 1, k - 1) }
  }
}

// How a count relates to the two that add up to it.
proof fn choose_from_one_fewer(n: Int, k: Int) {
  require n > 0, k >= 0

  claim choose(n, k) * k == choose(n - 1, k - 1) * n
  claim choose(n, k) * (n - k) == choose(n - 1, k) * n
}

internal proof fn exact_quotient(product: Int, divisor: Int, quotient: Int) {
  require divisor > 0, quotient >= 0, product == quotient * divisor

  claim product / divisor == quotient
}

// Each choice can be put in k! orders.
internal proof fn choices_in_every_order(n: Int, k: Int) {
  require 0 <= k <= n

  claim choose(n, k) * arrangements.falling(k, k) == arrangements.falling(n, k)

  if k > 0 {
    choices_in_every_order(n - 1, k - 1)
    choose_from_one_fewer(n, k)
    arrangements.falling_splits(n, 1, k - 1)
    arrangements.falling_splits(k, 1, k - 1)
  }
}

proof fn choose_is_symmetric(n: Int, k: Int) {
  require n >= 0

  claim choose(n, k) == choose(n, n - k)

  if n > 0 {
    choose_is_symmetric(n - 1, k)
    choose_is_symmetric(n - 1, k - 1)
  }
}

internal proof fn choose_grows(low: Int, high: Int, k: Int) {
  require low <= high

  claim choose(low, k) <= choose(high, k)
  decreases high - low

  if low < high { choose_grows(low, high - 1, k) }
}

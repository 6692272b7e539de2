// Counts the ways to choose `k` things from `n`.
//
// Working out a count takes `k` multiplications, but a neighbor's takes just one and a division. So
// a count is kept with its `n` and `k`, and is moved by steps wherever the way is short.
part proofs/choosing

import ./arrangements
import ./number { Number }

internal type Binomial { pub readonly n: Number, pub readonly k: Size, pub readonly count: Number }
  claim @count.value() == choose(@n.value(), @k)

internal fn Binomial.new(take n: Number, k: Size) -> Binomial {
  claim result.n.value() == (old n).value() and result.k == k

  if n.is_below(Number(u64(k))) { return Binomial { n, k, count: Number(0) } }

  // Choosing the things to leave out gives the same count, and there may be fewer of those.
  left_out = n.minus(Number(u64(k)))
  fewer = if left_out.to_u64() is some(word) and word < u64(k) { Int(word) } else { k }
  proof choose_is_symmetric(n.value(), k)
  proof choices_in_every_order(n.value(), fewer)
  proof exact_quotient(
    arrangements.falling(n.value(), fewer),
    arrangements.falling(fewer, fewer),
    choose(n.value(), fewer),
  )
  (count, _) = arrangements.count(n, fewer).div_rem(factorial(fewer))
  Binomial { n, k, count }
}

// Lowers both `n` and `k` by 1.
internal fn Binomial.step_back(edit self) {
  proved require @n.value() > 0 and @k > 0
  claim @n.value() == (old self).n.value() - 1 and @k == (old self).k - 1

  proof choose_from_one_fewer(@n.value(), @k)
  proof exact_quotient(@count.value() * @k, @n.value(), choose(@n.value() - 1, @k - 1))
  (count, _) = @count.times(Number(u64(@k))).div_rem(@n)
  self = Binomial { n: @n.minus(Number(1)), k: @k - 1, count }
}

internal fn Binomial.lower_to(edit self, n: Number) {
  proved require n.value() <= @n.value()
  claim @n.value() == n.value() and @k == (old self).k

  // Starting afresh costs about as much as this many steps.
  if Number(u64(@k / 8 + 4)).is_below(@n.minus(n)) { self = Binomial(n, @k) }
  while n.is_below(@n) {
    decreases @n.value()

    @lower()
  }
}

// Lowers `n` to the greatest whose count is at most `limit`.
internal fn Binomial.lower_to_fit(edit self, limit: Number) {
  proved require @k > 0 and limit.value() < choose(@n.value() + 1, @k)
  claim @k == (old self).k and @count.value() <= limit.value() < choose(@n.value() + 1, @k)

  if limit.is_below(@count) and @is_far_above(limit) { @jump_near(limit) }
  while limit.is_below(@count) {
    decreases @n.value()

    @lower()
  }
}

// Whether a jump would reach `limit` sooner than steps would. This only affects the speed, and
// never the answer.
fn Binomial.is_far_above(self, limit: Number) -> Bool {
  proved require limit.value() < @count.value()

  // It takes about (n - k) / k steps to halve the count, and a jump was measured to cost about as
  // much as 6 * sqrt(k) + 16. Both are multiplied by k here.
  k = Number(u64(@k))
  (halving, jump) = (@n.minus(k), k.times(Number(u64(6 * @k.isqrt() + 16))))
  halvings = @count.bit_length() - limit.bit_length() - 1
  if halvings > 0 { return jump.is_below(halving.times(Number(u64(halvings)))) }

  // In a wide range, even a part of one halving can be a long way.
  jump.is_below(halving) and jump.times(@count).is_below(halving.times(@count.minus(limit)))
}

// Moves `n` to just above the greatest whose count is at most `limit`.
fn Binomial.jump_near(edit self, limit: Number) {
  proved require @k > 0
  claim @k == (old self).k and limit.value() < @count.value()

  self = Binomial(estimate_n(@k, limit), @k)
  while not limit.is_below(@count) {
    invariant @k == (old self).k and @n.value() >= @k
    decreases limit.value() - @count.value()

    @raise()
  }
}

// A count times k! is a product of k numbers in a row, so its root is close to the middle one. This
// only affects the speed, and never the answer.
fn estimate_n(k: Size, count: Number) -> Number {
  proved require k > 0
  claim result.value() >= k

  n = count.times(factorial(k)).estimate_root(k).plus(Number(u64(k / 2 + 1)))
  if n.is_below(Number(u64(k))) { Number(u64(k)) } else { n }
}

fn Binomial.lower(edit self) {
  proved require @n.value() > 0
  claim @n.value() == (old self).n.value() - 1 and @k == (old self).k

  proof choose_from_one_fewer(@n.value(), @k)
  proof exact_quotient(@count.value() * (@n.value() - @k), @n.value(), choose(@n.value() - 1, @k))
  count = if @count.is_zero() {
    Number(0)
  } else {
    @count.times(@n.minus(Number(u64(@k)))).div_rem(@n).0
  }

  self = Binomial { n: @n.minus(Number(1)), k: @k, count }
}

fn Binomial.raise(edit self) {
  proved require @n.value() >= @k
  claim @n.value() == (old self).n.value() + 1 and @k == (old self).k

  n = @n.plus(Number(1))
  proof choose_from_one_fewer(n.value(), @k)
  proof exact_quotient(@count.value() * n.value(), n.value() - @k, choose(n.value(), @k))
  (count, _) = @count.times(n).div_rem(n.minus(Number(u64(@k))))
  self = Binomial { n, k: @k, count }
}

fn factorial(k: Size) -> Number { arrangements.count(Number(u64(k)), k) }

// The last thing is either chosen or left out.
internal spec fn choose(n: Int, k: Int) -> Int {
  claim result >= 0
  claim if n >= 0 { (result > 0) == (0 <= k <= n) }

  if k == 0 { return 1 }
  if k < 0 or n <= 0 { return 0 }
  choose(n - 1, k - 1) + choose(n - 1, k)
}

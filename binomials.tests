import big { Nat }
import ./helpers { Limbs }

test "counts agree with Pascal's triangle" {
  var row = [Number(1)] + List.filled(90, Number(0))
  for n in 0..90 {
    for k, count in row { expect Binomial(Number(u64(n)), k).count == count }
    for k in reverse 1..row.size { row[k] = row[k].plus(row[k - 1]) }
  }
}

test "choosing nearly everything is quick" {
  all = 1 << 56
  expect Binomial(Number(u64(all)), all).count == Number(1)
  expect Binomial(Number(u64(all)), all - 1).count == Number(u64(all))
}

test "a count that's moved equals a fresh one" (low: Limbs, distance: u8, k: u8) {
  n = Number.from_nat(Nat.from_limbs(low))
  var binomial = Binomial(n.plus(Number(u64(distance) + 1)), Int(k) + 1)
  binomial.step_back()
  binomial.lower_to(n)
  expect binomial == Binomial(n, k)
}

// An estimate that's far off would leave 2^64 steps or more to take, so this tests the speed too.
test "each end of a count's run leads back to its n" (spare: Limbs, above: Limbs, byte: u8) {
  k = Int(byte) + 1
  n = Number.from_nat(Nat.from_limbs(spare)).plus(Number(u64(k - 1)))
  (wanted, next) = (Binomial(n, k), Binomial(n.plus(Number(1)), k))
  for limit in [wanted.count, next.count.minus(Number(1))] {
    var binomial = Binomial(n.plus(Number.from_nat(Nat.from_limbs(above))), k)
    binomial.lower_to_fit(limit)
    expect binomial == wanted
  }
}

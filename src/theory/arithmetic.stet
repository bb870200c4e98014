// Divisibility, for proofs. Nothing in this folder is built into the command.

pub spec fn divides(divisor: Int, number: Int) -> Bool {
  opaque

  claim if result { divisor >= 1 and number == divisor * (number / divisor) }
  claim if result and number >= 1 { divisor <= number and number / divisor >= 1 }

  divisor >= 1 and number % divisor == 0
}

pub proof fn divides_multiple(divisor: Int, times: Int, number: Int) {
  require divisor >= 1, number == divisor * times
  claim divides(divisor, number) and number / divisor == times
}

pub proof fn divides_sum(divisor: Int, a: Int, b: Int) {
  require divides(divisor, a), divides(divisor, b)
  claim divides(divisor, a + b) and divides(divisor, a - b)
}

pub proof fn divides_product(divisor: Int, number: Int, times: Int) {
  require divides(divisor, number)
  claim divides(divisor, number * times)
}

pub proof fn divides_is_transitive(a: Int, b: Int, c: Int) {
  claim if divides(a, b) and divides(b, c) { divides(a, c) }
}

pub proof fn divides_both_or_neither(divisor: Int, a: Int, b: Int) {
  require divides(divisor, a - b)
  claim divides(divisor, a) == divides(divisor, b)
}

pub proof fn common_factor_cancels(factor: Int, divisor: Int, number: Int) {
  require factor >= 1, divisor >= 1
  claim divides(factor * divisor, factor * number) == divides(divisor, number)
}

pub proof fn divides_all_but_remainder(divisor: Int, number: Int) {
  require divisor >= 1
  claim divides(divisor, number - number.floor_mod(divisor))
}

pub proof fn sign_is_ignored(divisor: Int, number: Int) {
  claim divides(divisor, -number) == divides(divisor, number)
}

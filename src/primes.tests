test "the divisors and prime factors are those found by trying every number" {
  for number in 1..=500 {
    expected = List.filled_by(number, i => i + 1).filter(divisor => number % divisor == 0)
    expect divisors(number) == expected
    expect prime_factors(number)
      == expected.filter(divisor => expected.count(smaller => divisor % smaller == 0) == 2)
  }
}

expect powers_dividing(2, 72) == [2, 4, 8]
expect powers_dividing(5, 72) == []
expect prime_factors(999_983 * 1_000_003) == [999_983, 1_000_003]
expect divisors(1 << 48).size == 49

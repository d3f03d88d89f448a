// The number that some digits stand for.

part of exact

// The most significant digit is first.
spec fn value_of(digits: [Int]) -> Int {
  first = digits.first() else return 0
  first * full.power(digits.size - 1) + value_of(digits[1..])
}

proof fn next_digit(digits: [Int], digit: Int) {
  claim value_of(digits + [digit]) == value_of(digits) * full + digit

  if digits.size > 0 { next_digit(digits[1..], digit) }
}

proof fn fraction_is_small(digits: [Int]) {
  require every digit in digits { -half <= digit <= half }

  claim -full.power(digits.size) < 2 * value_of(digits) < full.power(digits.size)

  if digits.size > 0 { fraction_is_small(digits[1..]) }
}

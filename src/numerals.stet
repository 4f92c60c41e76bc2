// Writes numbers in an alphabet, as in that base, with its first character as zero.

import ./method { is_alphabet }

// Returns the last `size` digits of the number, padded on the left.
pub fn spell(alphabet: [u8], number: Size, size: Size) -> List<u8> {
  require alphabet.size > 0
  claim result == digits_of(alphabet, number, size)

  var digits = List.filled(size, alphabet[0]), rest = number
  for at in reverse 0..size {
    invariant digits_of(alphabet, rest, at) + digits[at..] == digits_of(alphabet, number, size)

    digits[at] = alphabet[rest % alphabet.size]
    rest /= alphabet.size
  }

  digits
}

// The definitions that the claims use.

pub spec fn digits_of(alphabet: [u8], number: Int, size: Int) -> [u8] {
  require alphabet.size > 0, number >= 0, size >= 0
  decreases size
  claim result.size == size and every digit in result { alphabet.has(digit) }

  if size == 0 { return [] }
  digits_of(alphabet, number / alphabet.size, size - 1) + [alphabet[number % alphabet.size]]
}

pub spec fn zeros(alphabet: [u8], count: Int) -> [u8] {
  require alphabet.size > 0, count >= 0
  claim result.size == count and every digit in result { digit == alphabet[0] }

  range_list(0, count).map(_ => alphabet[0])
}

// This only means something if the digits are all in the alphabet.
pub spec fn value_of(alphabet: [u8], digits: [u8]) -> Int {
  require alphabet.size > 0
  claim 0 <= result < alphabet.size.power(digits.size)

  last = digits.last() else return 0
  value_of(alphabet, digits[..digits.size - 1]) * alphabet.size + (alphabet.find(last) else 0)
}

pub proof fn digits_keep_their_value(alphabet: [u8], number: Int, size: Int) {
  require is_alphabet(alphabet), size >= 0, 0 <= number < alphabet.size.power(size)
  decreases size

  claim value_of(alphabet, digits_of(alphabet, number, size)) == number

  if size > 0 {
    digits_keep_their_value(alphabet, number / alphabet.size, size - 1)
  }
}

pub proof fn a_value_keeps_its_digits(alphabet: [u8], digits: [u8]) {
  require alphabet.size > 0, every digit in digits { alphabet.has(digit) }
  decreases digits.size

  claim digits_of(alphabet, value_of(alphabet, digits), digits.size) == digits

  if digits.size > 0 {
    a_value_keeps_its_digits(alphabet, digits[..digits.size - 1])
  }
}

pub proof fn leading_zeros_add_nothing(alphabet: [u8], count: Int, digits: [u8]) {
  require alphabet.size > 0, count >= 0
  decreases digits.size

  claim value_of(alphabet, zeros(alphabet, count) + digits) == value_of(alphabet, digits)

  if digits.size > 0 {
    leading_zeros_add_nothing(alphabet, count, digits[..digits.size - 1])
  } else {
    only_zeros_make_zero(alphabet, zeros(alphabet, count))
  }
}

pub proof fn only_zeros_make_zero(alphabet: [u8], digits: [u8]) {
  require alphabet.size > 0, every digit in digits { alphabet.has(digit) }
  decreases digits.size

  claim (value_of(alphabet, digits) == 0) == every digit in digits { digit == alphabet[0] }

  if digits.size > 0 { only_zeros_make_zero(alphabet, digits[..digits.size - 1]) }
}

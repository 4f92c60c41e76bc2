// Writes numbers in an alphabet, as in that base, with its first character as zero.

// Returns the last `size` digits of the number, padded on the left.
pub fn spell(alphabet: [u8], number: Size, size: Size) -> List<u8> {
  require alphabet.size > 0

  var digits = List.filled(size, alphabet[0]), rest = number
  for at in reverse 0..size {
    digits[at] = alphabet[rest % alphabet.size]
    rest /= alphabet.size
  }

  digits
}

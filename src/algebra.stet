// Tables that come from a formula, for every size that isn't twice an odd number.
//
// In any ring, x·y = a*x + y is a totally anti-symmetric quasigroup if a and a - 1 both have
// inverses. For an odd size, the ring is the integers modulo that size, and a is -1. For 2^k with
// k >= 2, it's the polynomials over bits modulo t^k + t + 1, and a is t. Other sizes pair the two.
//
// Tickets that are already printed depend on these exact formulas.

import ./quasigroup { SymbolCount }

// Returns the rows for a size, or none if it's twice an odd number.
pub fn candidate(size: SymbolCount) -> List<List<Int>>? {
  claim (result is none) == (size % 4 == 2)

  if size % 4 == 2 { return none }
  power_of_two = 1 << u64(size).trailing_zeros()
  odd = size / power_of_two

  // A symbol stands for the pair of its quotient and its remainder by the odd part.
  List.filled_by(size, x => List.filled_by(size, y => {
    (times_t(x / odd, power_of_two) ^ (y / odd)) * odd + (y - x).floor_mod(odd)
  }))
}

// Multiplies a polynomial by t, modulo t^k + t + 1, where ring_size is 2^k.
fn times_t(polynomial: Size, ring_size: Size) -> Int {
  doubled = 2 * polynomial
  if doubled < ring_size { doubled } else { (doubled - ring_size) ^ 0b11 }
}

// What Damm's method does, for claims to use.
//
// A ticket is folded through the table from state 0: each character takes the state s to s·x, where
// x is the character's position in the alphabet. The ticket is valid if it ends in state 0.

import ./quasigroup { is_weakly_anti_symmetric }

// The state after a byte that isn't in the alphabet. Nothing leads out of it, so a fold needs no
// test for such bytes.
pub const rejected: u8 = 255

pub spec fn is_alphabet(characters: [u8]) -> Bool {
  characters.size > 0 and every x in 0..characters.size {
    characters[x] <= 127 and every y in 0..x { characters[x] != characters[y] }
  }
}

pub spec data Method { alphabet: [u8], rows: [List<Int>] }

pub spec fn Method.is_sound(self) -> Bool {
  is_alphabet(@alphabet) and @alphabet.size == @rows.size and is_weakly_anti_symmetric(@rows)
}

pub spec fn Method.step(self, state: Int, byte: u8) -> Int {
  require @is_sound()

  if 0 <= state < @rows.size and @alphabet.find(byte) is some(x) {
    @rows[state][x]
  } else {
    rejected
  }
}

pub spec fn Method.state_after(self, bytes: [u8]) -> Int {
  require @is_sound()
  claim 0 <= result < @alphabet.size or result == rejected
  claim (result != rejected) == every byte in bytes { @alphabet.has(byte) }

  last = bytes.last() else return 0
  @step(@state_after(bytes[..bytes.size - 1]), last)
}

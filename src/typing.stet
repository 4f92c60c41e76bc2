// What each byte of a clerk's typing means.

import ./quasigroup { Symbol }

// A symbol is a position in the alphabet.
pub type Meaning = symbol(Symbol) | skipped | foreign

// Returns the meaning of every byte, so that typed text needs no search of the alphabet.
pub fn meanings_in(alphabet: [u8]) -> [Meaning; 256] {
  var meanings = [Meaning.foreign; 256]
  for byte in 0..256 { meanings[byte] = meaning_of(u8(byte), alphabet) }
  meanings
}

fn meaning_of(byte: u8, alphabet: [u8]) -> Meaning {
  if alphabet.find(byte) is some(x) { return :symbol(Symbol(x)) }
  if byte.is_letter() and alphabet.find(byte ^ 0x20) is some(x) { return :symbol(Symbol(x)) }

  match byte {
    ' ' | '-' | '\t' | '\r' | '\n' => :skipped
    // These continue a character in UTF-8. Its first byte stands for it, so that é counts once.
    0x80..=0xBF => :skipped
    else => :foreign
  }
}

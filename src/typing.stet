// What each byte of a clerk's typing means.

part proofs/typing

import ./method { is_alphabet }
import ./numerals { zeros }
import ./quasigroup { Symbol, max_size }
import ./slips { is_near, is_slip_at }

// A symbol is a position in the alphabet.
pub type Meaning = symbol(Symbol) | skipped | foreign

// Returns the meaning of every byte, so that typed text needs no search of the alphabet.
pub fn meanings_in(alphabet: [u8]) -> [Meaning; 256] {
  require alphabet.size <= max_size
  claim every byte in 0..256 { result[byte].is_of(u8(byte), alphabet) }

  var meanings = [Meaning.foreign; 256]
  for byte in 0..256 { meanings[byte] = meaning_of(u8(byte), alphabet) }
  meanings
}

fn meaning_of(byte: u8, alphabet: [u8]) -> Meaning {
  require alphabet.size <= max_size
  claim result.is_of(byte, alphabet)

  if alphabet.find(byte) is some(x) { return :symbol(Symbol(x)) }
  if byte.is_letter() and alphabet.find(byte ^ 0x20) is some(x) { return :symbol(Symbol(x)) }

  match byte {
    ' ' | '-' | '\t' | '\r' | '\n' => :skipped
    // These continue a character in UTF-8. Its first byte stands for it, so that é counts once.
    0x80..=0xBF => :skipped
    else => :foreign
  }
}

// The definitions that the claims use.

// The typed characters that count, after skipping and changing case, with one byte for each.
pub spec fn kept(alphabet: [u8], typed: [u8]) -> [u8] {
  claim result.size <= typed.size

  last = typed.last() else return []
  kept(alphabet, typed[..typed.size - 1])
    + if is_skipped(alphabet, last) { [] } else { [read_as(alphabet, last)] }
}

pub spec fn is_skipped(alphabet: [u8], byte: u8) -> Bool {
  not alphabet.has(byte) and (byte is ' ' | '-' | '\t' | '\r' | '\n' or is_continuation(byte))
}

pub spec fn is_continuation(byte: u8) -> Bool { 0x80 <= byte < 0xC0 }

// Typed text with each character cut down to its first byte. A ticket is all ASCII, so that's
// enough to compare the two a character at a time.
pub spec fn first_bytes_of(typed: [u8]) -> [u8] { typed.filter(byte => not is_continuation(byte)) }

pub spec fn read_as(alphabet: [u8], byte: u8) -> u8 {
  other_case = if 'A' <= byte <= 'Z' {
    u8(byte + 32)
  } else if 'a' <= byte <= 'z' {
    u8(byte - 32)
  } else {
    byte
  }

  if not alphabet.has(byte) and alphabet.has(other_case) { other_case } else { byte }
}

pub spec fn is_foreign(alphabet: [u8], byte: u8) -> Bool {
  not is_skipped(alphabet, byte) and not alphabet.has(read_as(alphabet, byte))
}

pub spec fn Meaning.is_of(self, byte: u8, alphabet: [u8]) -> Bool {
  match self {
    :symbol(x) =>
      not is_skipped(alphabet, byte) and alphabet.find(read_as(alphabet, byte)) == some(Int(x))
    :skipped => is_skipped(alphabet, byte)
    :foreign => is_foreign(alphabet, byte)
  }
}

// A ticket format, which prints serials as tickets of one length and reads them back. Each of its
// jobs has a part in format/, and this file has what they share.

part format/layouts, format/printing, format/reading, format/suggesting, proofs/format

import ./checker { Checker }
import ./numerals {
  digits_of, leading_zeros_add_nothing, only_zeros_make_zero, spell, value_of, zeros,
}
import ./quasigroup { Symbol, SymbolCount }
import ./slips { is_near, is_within_a_slip }
import ./typing { Meaning, is_foreign, is_skipped, kept, kept_of_joined, meanings_in }

const min_length = 2
const max_length = 16
const min_typed = 2  // A digit and the check character.
const max_serial_count = 1_000_000_000_000_000

type Length = Int where min_length <= it <= max_length

pub type Format {
  pub readonly checker: Checker,
  pub readonly layout: Text,
  pub readonly length: Length,         // A ticket's characters, including the check character.
  pub readonly serial_count: Size,     // The serials that fit go from 0 to one less than this.
  meanings: [Meaning; 256],            // By typed byte.
  allowed_breaks: [Bool; max_length],  // By how many of a ticket's characters are to the right.
}
  claim every byte in @layout.bytes { may_be_in_layout(byte, @checker.alphabet.bytes) }
  claim @length == places_in(@layout.bytes)
  claim @serial_count == @checker.alphabet.size.power(@length - 1)
  claim @serial_count <= max_serial_count
  claim every byte in 0..256 { @meanings[byte].is_of(u8(byte), @checker.alphabet.bytes) }
  claim every to_right in 0..max_length {
    @allowed_breaks[to_right] == allows_break(@layout.bytes, to_right)
  }

// Whether text with this many characters is short, so that it may be a ticket without its leading
// zeros.
fn Format.is_short(self, found: Size) -> Bool { min_typed <= found < @length }

fn Format.fits(self, serial: Int) -> Bool { 0 <= serial < @serial_count }

// The definitions that the claims use.

// Whether these are the characters of some serial's ticket.
pub spec fn Format.is_ticket(self, characters: [u8]) -> Bool {
  characters.size == @length and @checker.state_after(characters) == 0
}

pub spec fn Format.is_short_text(self, characters: [u8]) -> Bool { 2 <= characters.size < @length }

// Short text with its zeros put back, and any other text as it is.
pub spec fn Format.with_zeros(self, characters: [u8]) -> [u8] {
  if not @is_short_text(characters) { return characters }
  zeros(@checker.alphabet.bytes, @length - characters.size) + characters
}

// Why a printed ticket is read as the characters that were laid out in it, even after a slip.

part of format

// Reading skips all that the layout adds, and changes none of the ticket's own characters.
pub proof fn a_layout_is_skipped(alphabet: [u8], layout: [u8], characters: [u8]) {
  require every byte in layout { may_be_in_layout(byte, alphabet) }
  require every byte in characters { alphabet.has(byte) }
  require places_in(layout) <= characters.size
  decreases layout.size

  claim kept(alphabet, laid_out(layout, characters)) == characters[..places_in(layout)]
  claim every byte in laid_out(layout, characters) { not is_foreign(alphabet, byte) }

  if layout.size > 0 {
    a_layout_is_skipped(alphabet, layout[..layout.size - 1], characters)
  }
}

// Typed text with each character cut down to its first byte. A ticket is all ASCII, so that's
// enough to compare the two a character at a time.
pub spec fn first_bytes_of(typed: [u8]) -> [u8] { typed.filter(byte => not is_continuation(byte)) }

pub proof fn only_first_bytes_count(alphabet: [u8], typed: [u8]) {
  require is_alphabet(alphabet)
  decreases typed.size

  claim kept(alphabet, first_bytes_of(typed)) == kept(alphabet, typed)

  if typed.size > 0 { only_first_bytes_count(alphabet, typed[..typed.size - 1]) }
}

pub proof fn skipping_keeps_text_near(alphabet: [u8], typed: [u8], meant: [u8]) {
  require is_near(typed, meant)

  claim is_near(kept(alphabet, typed), kept(alphabet, meant))

  prove every at in 0..=meant.size {
    if is_slip_at(typed, meant, at) { is_near(kept(alphabet, typed), kept(alphabet, meant)) }
  } by {
    if is_slip_at(typed, meant, at) { skipping_adds_no_slip(alphabet, typed, meant, at) }
  }
}

// A slip may become another kind, or none. A dash that's typed as a digit is an added character.
proof fn skipping_adds_no_slip(alphabet: [u8], typed: [u8], printed: [u8], at: Int) {
  require is_slip_at(typed, printed, at)

  claim is_near(kept(alphabet, typed), kept(alphabet, printed))

  kept_in_parts(alphabet, typed, at, 0)
  kept_in_parts(alphabet, printed, at, 0)
  if at + 1 <= typed.size { kept_in_parts(alphabet, typed, at, 1) }
  if at + 1 <= printed.size { kept_in_parts(alphabet, printed, at, 1) }
  if at + 2 <= typed.size { kept_in_parts(alphabet, typed, at, 2) }
  if at + 2 <= printed.size { kept_in_parts(alphabet, printed, at, 2) }
  prove kept(alphabet, typed) == kept(alphabet, printed)
    or is_slip_at(
      kept(alphabet, typed),
      kept(alphabet, printed),
      kept(alphabet, printed[..at]).size,
    )
}

proof fn kept_in_parts(alphabet: [u8], text: [u8], at: Int, size: Int) {
  require 0 <= at <= at + size <= text.size

  claim kept(alphabet, text)
    == kept(alphabet, text[..at])
      + kept(alphabet, text[at..at + size])
      + kept(alphabet, text[at + size..])

  // Each byte is skipped or kept by itself, so the text can be cut anywhere.
  kept_of_joined(alphabet, text[..at], text[at..at + size])
  kept_of_joined(alphabet, text[..at + size], text[at + size..])
}

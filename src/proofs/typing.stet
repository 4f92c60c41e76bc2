// The lemmas about `kept`, which says what skipping and changing case leave of typed text.

part of typing

pub proof fn kept_of_joined(alphabet: [u8], a: [u8], b: [u8]) {
  decreases b.size

  claim kept(alphabet, a + b) == kept(alphabet, a) + kept(alphabet, b)

  if b.size > 0 { kept_of_joined(alphabet, a, b[..b.size - 1]) }
}

proof fn kept_in_parts(alphabet: [u8], text: [u8], at: Int, size: Int) {
  require 0 <= at <= at + size <= text.size

  claim kept(alphabet, text)
    == kept(alphabet, text[..at])
      + kept(alphabet, text[at..at + size])
      + kept(alphabet, text[at + size..])

  // Each byte is skipped or kept by itself, so the text can be cut anywhere.
  kept_of_joined(alphabet, text[..at], text[at..at + size])

  // It's cut again where the middle part ends.
  kept_of_joined(alphabet, text[..at + size], text[at + size..])
}

pub proof fn zeros_are_kept(alphabet: [u8], count: Int) {
  require alphabet.size > 0, count >= 0
  decreases count

  claim kept(alphabet, zeros(alphabet, count)) == zeros(alphabet, count)

  if count > 0 { zeros_are_kept(alphabet, count - 1) }
}

pub proof fn only_first_bytes_count(alphabet: [u8], typed: [u8]) {
  require is_alphabet(alphabet)
  decreases typed.size

  claim kept(alphabet, first_bytes_of(typed)) == kept(alphabet, typed)

  if typed.size > 0 { only_first_bytes_count(alphabet, typed[..typed.size - 1]) }
}

pub proof fn skipping_keeps_text_near(alphabet: [u8], typed: [u8], meant: [u8]) {
  require is_near(typed, meant)

  claim is_near(kept(alphabet, typed), kept(alphabet, meant))

  prove every at in 0..=meant.size {
    if is_slip_at(typed, meant, at) { is_near(kept(alphabet, typed), kept(alphabet, meant)) }
  } by {
    if is_slip_at(typed, meant, at) { skipping_adds_no_slip(alphabet, typed, meant, at) }
  }
}

// A slip may become another kind, or none. A dash that's typed as a digit is an added character.
proof fn skipping_adds_no_slip(alphabet: [u8], typed: [u8], printed: [u8], at: Int) {
  require is_slip_at(typed, printed, at)

  claim is_near(kept(alphabet, typed), kept(alphabet, printed))

  kept_in_parts(alphabet, typed, at, 0)
  kept_in_parts(alphabet, printed, at, 0)
  if at + 1 <= typed.size { kept_in_parts(alphabet, typed, at, 1) }
  if at + 1 <= printed.size { kept_in_parts(alphabet, printed, at, 1) }
  if at + 2 <= typed.size { kept_in_parts(alphabet, typed, at, 2) }
  if at + 2 <= printed.size { kept_in_parts(alphabet, printed, at, 2) }
  prove kept(alphabet, typed) == kept(alphabet, printed)
    or is_slip_at(
      kept(alphabet, typed),
      kept(alphabet, printed),
      kept(alphabet, printed[..at]).size,
    )
}

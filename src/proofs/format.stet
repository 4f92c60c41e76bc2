// Why a printed ticket is read as the characters that were laid out in it.

part of format

// Reading skips all that the layout adds, and changes none of the ticket's own characters.
pub proof fn a_layout_is_skipped(alphabet: [u8], layout: [u8], characters: [u8]) {
  require every byte in layout { may_be_in_layout(byte, alphabet) }
  require every byte in characters { alphabet.has(byte) }
  require places_in(layout) <= characters.size
  decreases layout.size

  claim kept(alphabet, laid_out(layout, characters)) == characters[..places_in(layout)]
  claim every byte in laid_out(layout, characters) { not is_foreign(alphabet, byte) }

  if layout.size > 0 {
    a_layout_is_skipped(alphabet, layout[..layout.size - 1], characters)
  }
}

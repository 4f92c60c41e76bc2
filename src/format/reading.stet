// Reads the serial from what a clerk typed, or says why the text is refused.

part of format

// If any zeros were put back, the text may have been part of another ticket.
pub data Reading { serial: Size, zeros_put_back: Size }

// `at` counts from 0 in the text as it was typed, and `found` leaves out what was skipped.
pub type BadTicket =
  | not_in_alphabet(at: Size)
  | wrong_length(found: Size, wanted: Size)
  | wrong_check_character

BadTicket is Shown {
  fn text(self) -> Text {
    match self {
      :not_in_alphabet(at) =>
        "the character at position {at}, counting from 0, isn't in the alphabet"
      :wrong_length(found, wanted) => "a ticket has {wanted} characters, and this one has {found}"
      :wrong_check_character => "the check character doesn't match"
    }
  }
}

// Returns just the serial that `read_counting_zeros` gives, or fails as that does.
pub fn Format.read(self, typed: Str) -> Size fails BadTicket {
  claim if succeeds { @read_counting_zeros(typed) succeeds }
  claim if succeeds {
    result == @read_counting_zeros(typed).serial and result < @serial_count
  }

  claim if fails BadTicket(reason) { @read_counting_zeros(typed) fails reason }
  claim never allocates
  claim never panics

  @read_counting_zeros(typed).serial
}

// Returns the serial of a typed ticket, and how many zeros were put back. Spaces, dashes, tabs and
// line ends are skipped, and a letter may be in the other case, unless the alphabet has the
// character that was typed. Leading zeros may be left out, but not just one, since that looks like
// a dropped character. Such short text may only have breaks where the layout does.
pub fn Format.read_counting_zeros(self, typed: Str) -> Reading fails BadTicket {
  spec alphabet = @checker.alphabet.bytes
  spec counted = kept(alphabet, typed.bytes)
  spec full = @with_zeros(counted)
  spec has_no_foreign = every byte in typed.bytes { not is_foreign(alphabet, byte) }
  spec is_well_shaped =
    counted.size == @length or (@is_short_text(counted) and not @has_stray_break(typed.bytes))

  claim succeeds
    == (has_no_foreign and is_well_shaped and @is_ticket(full) and not @is_ambiguous(counted))
  claim if succeeds { result.serial == value_of(alphabet, full[..@length - 1]) }
  claim if succeeds { result.serial < @serial_count }
  claim if succeeds { result.zeros_put_back == @length - counted.size }
  claim if fails BadTicket(reason) {
    match reason {
      :not_in_alphabet(at) => at < typed.size
        and is_foreign(alphabet, typed[at])
        and every earlier in 0..at { not is_foreign(alphabet, typed[earlier]) }
      :wrong_length(found, wanted) => has_no_foreign
        and found == counted.size
        and wanted == @length
        and (not is_well_shaped or @is_ambiguous(counted))
      :wrong_check_character => has_no_foreign and is_well_shaped and not @is_ticket(full)
    }
  }

  claim never allocates
  claim never panics

  scan = @scan(typed)  // This fails with `not_in_alphabet`.
  has_good_shape = @has_good_shape(typed, scan.found)
  is_valid = has_good_shape and @checker.is_valid(scan.padded_to(@length))
  is_one_zero_short = is_valid and @may_have_lost_a_character(scan)
  proof only_zeros_make_zero(alphabet, counted)

  if not has_good_shape or is_one_zero_short { fail :wrong_length(scan.found, @length) }
  if not is_valid { fail :wrong_check_character }

  proof leading_zeros_add_nothing(alphabet, @length - counted.size, counted[..counted.size - 1])
  Reading { serial: scan.serial, zeros_put_back: @length - scan.found }
}

// What one pass over typed text finds. Any characters beyond a ticket's length are only counted.
type Scan {
  found: Size = 0,           // How many characters count.
  serial: Int = 0,           // The number that all but the last of them spell.
  check_symbol: Symbol = 0,  // The last one's position in the alphabet.

  // The first half is zeros and the characters follow, so putting zeros back needs no copying.
  padded: [u8; 2 * max_length],
}

// Skips and changes case, and refuses the first character that isn't in the alphabet.
inline fn Format.scan(self, typed: [u8]) -> Scan fails BadTicket {
  claim if succeeds { @is_scan_of(result, kept(@checker.alphabet.bytes, typed)) }

  alphabet = @checker.alphabet.bytes
  var scan = Scan { padded: [alphabet[0]; 2 * max_length] }
  for at, byte in typed {
    invariant @is_scan_of(scan, kept(alphabet, typed[..at]))

    proof power_grows_with_exponent(alphabet.size, scan.found, @length - 1)
    match @meanings[byte] {
      :skipped => {}  // Testing this first keeps a long run of spaces fast.
      // Everything before this is ASCII, so `at` counts characters as well as bytes.
      :foreign => fail :not_in_alphabet(at)
      :symbol(x) => {
        if scan.found < @length {
          scan.padded[max_length + scan.found] = alphabet[x]

          // The one before this wasn't the last after all, so it joins the serial.
          scan.serial = scan.serial * alphabet.size + scan.check_symbol
          scan.check_symbol = x
        }

        scan.found += 1
      }
    }
  }

  scan
}

// Returns the characters with zeros put back on the left, to make up the length.
inline fn Scan.padded_to(self, length: Length) -> [u8] {
  require @found <= length

  end = max_length + @found
  @padded[end - length..end]
}

// Whether the text has the full length, or is short and only has breaks where the layout does. Two
// valid tickets are valid again when they're joined, so only the break gives them away.
inline fn Format.has_good_shape(self, typed: [u8], found: Size) -> Bool {
  found == @length or (@is_short(found) and not @finds_stray_break(typed, found))
}

// Whether short text, which has `found` characters, has a break that the layout doesn't allow.
fn Format.finds_stray_break(self, typed: [u8], found: Size) -> Bool {
  spec alphabet = @checker.alphabet.bytes

  proved require found == kept(alphabet, typed).size and found < @length
  claim result == @has_stray_break(typed)

  var seen = 0
  for at, byte in typed {
    invariant seen == kept(alphabet, typed[..at]).size

    proof kept_of_joined(alphabet, typed[..at], typed[at..])
    if @meanings[byte] is not :skipped {
      seen += 1
    } else if 0 < seen < found and not @allowed_breaks[found - seen] {
      return true
    }
  }

  false
}

// Text that's one character short may be a ticket without one zero. But unless it's all zeros, it's
// also another serial's ticket with a character dropped, which mustn't be misread.
inline fn Format.may_have_lost_a_character(self, scan: Scan) -> Bool {
  scan.found == @length - 1 and (scan.serial != 0 or scan.check_symbol != 0)
}

// The definitions that the claims use.

spec fn Format.is_scan_of(self, scan: Scan, characters: [u8]) -> Bool {
  alphabet = @checker.alphabet.bytes
  stored = characters[..min(characters.size, @length)]
  scan.found == characters.size
    and (every at in 0..max_length { scan.padded[at] == alphabet[0] })
    and scan.padded[max_length..max_length + stored.size] == stored
    and scan.serial == value_of(alphabet, stored[..max(stored.size - 1, 0)])
    and scan.serial * alphabet.size + scan.check_symbol == value_of(alphabet, stored)
}

// A break is something that's skipped between two characters that count. It's stray if the layout
// doesn't allow one there, counting from the right.
pub spec fn Format.has_stray_break(self, typed: [u8]) -> Bool {
  alphabet = @checker.alphabet.bytes
  any at in 0..typed.size {
    is_skipped(alphabet, typed[at])
      and kept(alphabet, typed[..at]).size > 0
      and kept(alphabet, typed[at..]).size > 0
      and not allows_break(@layout.bytes, kept(alphabet, typed[at..]).size)
  }
}

// Whether these are one ticket without its first zero, and another with a character dropped.
pub spec fn Format.is_ambiguous(self, characters: [u8]) -> Bool {
  characters.size == @length - 1
    and @is_ticket(@with_zeros(characters))
    and any byte in characters { byte != @checker.alphabet[0] }
}

// Makes a format from a layout, or says why the layout is refused.

part of format

// `at` counts characters from 0.
pub type BadLayout =
  | unknown_character(at: Size)
  | separator_in_alphabet(at: Size)
  | wrong_length(found: Size)
  | too_many_serials

BadLayout is Shown {
  fn text(self) -> Text {
    match self {
      :unknown_character(at) => "the layout's character at position {at} isn't #, a space or a dash"
      :separator_in_alphabet(at) => "the layout's space or dash at position {at} is in the alphabet"
      :wrong_length(found) =>
        "a layout has from {min_length} to {max_length} #s, and this one has {found}"
      :too_many_serials => "the layout would hold more than 10^15 serials"
    }
  }
}

// In a layout such as "###-###", each # stands for one of the ticket's characters, and the last is
// the check character. Spaces and dashes are printed as they stand.
pub fn Format.new(take checker: Checker, layout: Str) -> Format fails BadLayout {
  spec alphabet = (old checker).alphabet.bytes
  spec places = places_in(layout.bytes)
  spec has_good_characters = every byte in layout.bytes { may_be_in_layout(byte, alphabet) }
  spec has_good_length = has_good_characters and 2 <= places <= 16

  claim succeeds == (has_good_length and alphabet.size.power(places - 1) <= 1_000_000_000_000_000)
  claim if succeeds {
    identical(result.checker, old checker) and result.layout == layout
  }

  claim if fails BadLayout(problem) {
    match problem {
      :unknown_character(at) =>
        is_first_fault(layout.bytes, alphabet, at) and layout[at] is not ' ' | '-'
      :separator_in_alphabet(at) =>
        is_first_fault(layout.bytes, alphabet, at) and layout[at] is ' ' | '-'
      :wrong_length(found) => has_good_characters and not has_good_length and found == places
      :too_many_serials => has_good_length
    }
  }

  claim never panics

  test_layout_characters(layout, checker.alphabet)
  found = layout.bytes.count(byte => byte == '#')
  length = Length.of(found) else fail :wrong_length(found)
  serial_count = count_serials(checker.alphabet.size, length - 1) else fail :too_many_serials
  meanings = meanings_in(checker.alphabet)
  Format {
    checker,
    layout,
    length,
    serial_count,
    meanings,
    allowed_breaks: allowed_breaks_in(layout),
  }
}

fn test_layout_characters(layout: [u8], alphabet: [u8]) fails BadLayout {
  for at, byte in layout {
    if byte == '#' { continue }
    if byte != ' ' and byte != '-' { fail :unknown_character(at) }

    // Reading couldn't tell this from one of the ticket's own characters.
    if alphabet.has(byte) { fail :separator_in_alphabet(at) }
  }
}

// Returns whether the layout allows a break with no #s to its right, with one, and so on.
fn allowed_breaks_in(layout: [u8]) -> [Bool; max_length] {
  claim every to_right in 0..max_length { result[to_right] == allows_break(layout, to_right) }

  var allowed = [false; max_length], to_right = 0
  for at, byte in reverse layout {
    invariant to_right == places_in(layout[at..])

    if byte == '#' { to_right += 1 } else if to_right < max_length { allowed[to_right] = true }
  }

  allowed
}

// Returns how many numbers have this many digits, or none if that's more than a format may hold.
fn count_serials(base: SymbolCount, digits: Size) -> Size? {
  claim (result is none) == (Int(base).power(digits) > max_serial_count)
  claim if result is some(count) { count == Int(base).power(digits) }

  var count = 1
  for done in 0..digits {
    invariant count == Int(base).power(done) and count <= max_serial_count

    proof power_grows_with_exponent(base, done + 1, digits)
    count *= base
    if count > max_serial_count { return none }
  }

  count
}

// The definitions that the claims use.

spec fn places_in(layout: [u8]) -> Int { layout.count(byte => byte == '#') }

spec fn may_be_in_layout(byte: u8, alphabet: [u8]) -> Bool {
  byte == '#' or (byte is ' ' | '-' and not alphabet.has(byte))
}

spec fn is_first_fault(layout: [u8], alphabet: [u8], at: Int) -> Bool {
  0 <= at < layout.size
    and not may_be_in_layout(layout[at], alphabet)
    and every earlier in 0..at { may_be_in_layout(layout[earlier], alphabet) }
}

// A layout allows a break where it has a space or a dash. `to_right` counts the #s after it.
spec fn allows_break(layout: [u8], to_right: Int) -> Bool {
  any at in 0..layout.size { layout[at] != '#' and places_in(layout[at..]) == to_right }
}

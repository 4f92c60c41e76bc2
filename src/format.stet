// Prints serials as tickets of one length, and reads them back.

part proofs/format

import ./checker { Checker }
import ./method { is_alphabet }
import ./numerals {
  digits_of, leading_zeros_add_nothing, only_zeros_make_zero, spell, value_of, zeros,
}
import ./quasigroup { Symbol, SymbolCount }
import ./slips { is_near, is_slip_at, is_within_a_slip }
import ./typing {
  Meaning, is_continuation, is_foreign, is_skipped, kept, kept_of_joined, meanings_in,
}

const min_length = 2
const max_length = 16
const min_typed = 2  // A digit and the check character.
const max_serial_count = 1_000_000_000_000_000

type Length = Int where min_length <= it <= max_length

pub type Format {
  pub readonly checker: Checker,
  pub readonly layout: Text,
  pub readonly length: Length,      // A ticket's characters, including the check character.
  pub readonly serial_count: Size,  // The serials that fit go from 0 to one less than this.
  meanings: [Meaning; 256],         // By typed byte.
  may_break: [Bool; max_length],    // By how many of a ticket's characters are to the right.
}
  claim every byte in @layout.bytes { may_be_in_layout(byte, @checker.alphabet.bytes) }
  claim @length == places_in(@layout.bytes)
  claim @serial_count == @checker.alphabet.size.power(@length - 1)
  claim @serial_count <= max_serial_count
  claim every byte in 0..256 { @meanings[byte].is_of(u8(byte), @checker.alphabet.bytes) }
  claim every to_right in 0..max_length {
    @may_break[to_right] == has_separator(@layout.bytes, to_right)
  }

// `at` counts characters from 0.
pub type BadLayout =
  | unknown_character(at: Size)
  | separator_in_alphabet(at: Size)
  | wrong_length(found: Size)
  | too_many_serials

BadLayout is Shown {
  fn text(self) -> Text {
    match self {
      :unknown_character(at) => "the layout's character at position {at} isn't #, a space or a dash"
      :separator_in_alphabet(at) => "the layout's space or dash at position {at} is in the alphabet"
      :wrong_length(found) =>
        "a layout has from {min_length} to {max_length} #s, and this one has {found}"
      :too_many_serials => "the layout would hold more than 10^15 serials"
    }
  }
}

pub data BadSerial { serial: Int, serial_count: Size }

BadSerial is Shown {
  fn text(self) -> Text { "serial {@serial} isn't from 0 to {@serial_count - 1}" }
}

// If any zeros were put back, the text may have been part of another ticket.
pub data Reading { serial: Size, zeros_put_back: Size }

// `at` counts from 0 in the text as it was typed, and `found` leaves out what was skipped.
pub type BadTicket =
  | not_in_alphabet(at: Size)
  | wrong_length(found: Size, wanted: Size)
  | wrong_check_character

BadTicket is Shown {
  fn text(self) -> Text {
    match self {
      :not_in_alphabet(at) =>
        "the character at position {at}, counting from 0, isn't in the alphabet"
      :wrong_length(found, wanted) => "a ticket has {wanted} characters, and this one has {found}"
      :wrong_check_character => "the check character doesn't match"
    }
  }
}

// In a layout such as "###-###", each # stands for one of the ticket's characters, and the last is
// the check character. Spaces and dashes are printed as they stand.
pub fn Format.new(take checker: Checker, layout: Str) -> Format fails BadLayout {
  spec alphabet = (old checker).alphabet.bytes
  spec places = places_in(layout.bytes)
  spec has_good_characters = every byte in layout.bytes { may_be_in_layout(byte, alphabet) }
  spec has_good_length = has_good_characters and 2 <= places <= 16

  claim succeeds == (has_good_length and alphabet.size.power(places - 1) <= 1_000_000_000_000_000)
  claim if succeeds {
    identical(result.checker, old checker) and result.layout == layout
  }

  claim if fails BadLayout(problem) {
    match problem {
      :unknown_character(at) =>
        is_first_fault(layout.bytes, alphabet, at) and layout[at] is not ' ' | '-'
      :separator_in_alphabet(at) =>
        is_first_fault(layout.bytes, alphabet, at) and layout[at] is ' ' | '-'
      :wrong_length(found) => has_good_characters and not has_good_length and found == places
      :too_many_serials => has_good_length
    }
  }

  claim never panics

  test_layout_characters(layout, checker.alphabet)
  found = layout.bytes.count(byte => byte == '#')
  length = Length.of(found) else fail :wrong_length(found)
  serial_count = count_serials(checker.alphabet.size, length - 1) else fail :too_many_serials
  meanings = meanings_in(checker.alphabet)
  Format { checker, layout, length, serial_count, meanings, may_break: separators_in(layout) }
}

// Returns the serial's ticket, in the layout.
pub fn Format.print(self, serial: Int) -> Text fails BadSerial {
  claim succeeds == (0 <= serial < @serial_count)
  claim if succeeds { result.bytes == laid_out(@layout.bytes, @ticket_of(serial)) }
  claim never panics

  if not @fits(serial) { fail BadSerial { serial, serial_count: @serial_count } }

  characters = @characters_of(serial)
  var ticket = List<Ascii>(), used = 0
  for at, byte in @layout.bytes {
    invariant used == places_in(@layout.bytes[..at])

    if byte == '#' {
      ticket.push(Ascii(characters[used]))
      used += 1
    } else {
      ticket.push(Ascii(byte))
    }
  }

  Text.of(ticket)
}

// Returns just the serial that `read_counting_zeros` gives, or fails as that does.
pub fn Format.read(self, typed: Str) -> Size fails BadTicket {
  claim if succeeds { @read_counting_zeros(typed) succeeds }
  claim if succeeds {
    result == @read_counting_zeros(typed).serial and result < @serial_count
  }

  claim if fails BadTicket(reason) { @read_counting_zeros(typed) fails reason }
  claim never allocates
  claim never panics

  @read_counting_zeros(typed).serial
}

// Returns the serial of a typed ticket, and how many zeros were put back. Spaces, dashes, tabs and
// line ends are skipped, and a letter may be in the other case, unless the alphabet has the
// character that was typed. Leading zeros may be left out, but not just one, since that looks like
// a dropped character. Such short text may only have breaks where the layout does.
pub fn Format.read_counting_zeros(self, typed: Str) -> Reading fails BadTicket {
  spec alphabet = @checker.alphabet.bytes
  spec left = kept(alphabet, typed.bytes)
  spec full = @with_zeros(left)
  spec has_no_foreign = every byte in typed.bytes { not is_foreign(alphabet, byte) }
  spec is_broken = left.size < @length and @has_stray_break(typed.bytes)

  claim succeeds
    == (has_no_foreign and not is_broken and @is_ticket(full) and not @is_ambiguous(left))
  claim if succeeds { result.serial == value_of(alphabet, full[..@length - 1]) }

  claim if succeeds { result.serial < @serial_count }
  claim if succeeds { result.zeros_put_back == @length - left.size }
  claim if fails BadTicket(reason) {
    match reason {
      :not_in_alphabet(at) => at < typed.size
        and is_foreign(alphabet, typed[at])
        and every earlier in 0..at { not is_foreign(alphabet, typed[earlier]) }
      :wrong_length(found, wanted) => has_no_foreign
        and found == left.size
        and wanted == @length
        and (found < 2 or found > wanted or is_broken or @is_ambiguous(left))
      :wrong_check_character =>
        has_no_foreign and 2 <= left.size <= @length and not is_broken and not @is_ticket(full)
    }
  }

  claim never allocates
  claim never panics

  scan = @scan(typed)  // This fails with `not_in_alphabet`.
  has_good_shape = @has_good_shape(typed, scan.found)
  is_valid = has_good_shape and @checker.is_valid(scan.padded_to(@length))
  is_one_zero_short = is_valid and @may_have_lost_a_character(scan)
  proof only_zeros_make_zero(alphabet, left)
  prove is_one_zero_short == (has_good_shape and @is_ambiguous(left))

  if not has_good_shape or is_one_zero_short { fail :wrong_length(scan.found, @length) }
  if not is_valid { fail :wrong_check_character }

  proof leading_zeros_add_nothing(alphabet, @length - left.size, left[..left.size - 1])
  Reading { serial: scan.serial, zeros_put_back: @length - scan.found }
}

// What one pass over typed text finds. Any characters beyond a ticket's length are only counted.
type Scan {
  found: Size = 0,           // How many characters count.
  serial: Int = 0,           // The number that all but the last of them spell.
  check_symbol: Symbol = 0,  // The last one's position in the alphabet.

  // The first half is zeros and the characters follow, so putting zeros back needs no copying.
  padded: [u8; 2 * max_length],
}

// Skips and changes case, and refuses the first character that isn't in the alphabet.
inline fn Format.scan(self, typed: [u8]) -> Scan fails BadTicket {
  claim if succeeds { @is_scan_of(result, kept(@checker.alphabet.bytes, typed)) }

  alphabet = @checker.alphabet.bytes
  var scan = Scan { padded: [alphabet[0]; 2 * max_length] }
  for at, byte in typed {
    invariant @is_scan_of(scan, kept(alphabet, typed[..at]))

    proof power_grows_with_exponent(alphabet.size, scan.found, @length - 1)
    match @meanings[byte] {
      :symbol(x, character) => {
        if scan.found < @length {
          scan.padded[max_length + scan.found] = character

          // The one before this wasn't the last after all, so it joins the serial.
          scan.serial = scan.serial * alphabet.size + scan.check_symbol
          scan.check_symbol = x
        }

        scan.found += 1
      }
      :skipped => {}
      // Everything before this is ASCII, so `at` counts characters as well as bytes.
      :foreign => fail :not_in_alphabet(at)
    }
  }

  scan
}

// Whether the text has the full length, or is short and only has breaks where the layout does. Two
// valid tickets are valid again when they're joined, so only the break gives them away.
inline fn Format.has_good_shape(self, typed: [u8], found: Size) -> Bool {
  found == @length or (@is_short(found) and @breaks_fit(typed, found))
}

// Text that's one character short may be a ticket without one zero. But unless it's all zeros, it's
// also another serial's ticket with a character dropped, which mustn't be misread.
inline fn Format.may_have_lost_a_character(self, scan: Scan) -> Bool {
  scan.found == @length - 1 and (scan.serial != 0 or scan.check_symbol != 0)
}

// Returns the characters with zeros put back on the left, to make up the length.
inline fn Scan.padded_to(self, length: Length) -> [u8] {
  require @found <= length

  end = max_length + @found
  @padded[end - length..end]
}

// Whether text with this many characters is short, so that it may be a ticket without its leading
// zeros.
fn Format.is_short(self, found: Size) -> Bool { min_typed <= found < @length }

// Returns the open serials whose tickets are within one slip of what was typed, smallest first and
// each once. It skips and changes case as `read` does, and ignores serials that don't fit. Short
// text is also tried with its zeros put back, and against tickets with theirs left out.
pub fn Format.suggest(self, typed: Str, open: [Int]) -> List<Int> {
  spec left = kept(@checker.alphabet.bytes, typed.bytes)

  claim every serial: Int {
    result.has(serial)
      == (open.has(serial)
        and 0 <= serial < @serial_count
        and (is_near(left, @ticket_of(serial))
          or is_near(@with_zeros(left), @ticket_of(serial))
          or (@is_short_text(left) and @is_near_without_zeros(left, @ticket_of(serial)))))
  }

  claim every at in 1..result.size { result[at - 1] < result[at] }
  claim never panics

  characters = @characters_in(typed) else return []
  is_short = @is_short(characters.size)
  left_out = if is_short { @length - characters.size } else { 0 }
  full = List.filled(left_out, @checker.alphabet[0]) + characters
  var serials = open.filter(serial => {
    if not @fits(serial) { return false }
    ticket = @characters_of(serial)
    if is_within_a_slip(characters, ticket) { return true }
    is_short and (is_within_a_slip(full, ticket) or @may_be_short_for(characters, ticket))
  })

  serials.sort()
  serials.dedup()
  serials
}

// Whether the characters are within one slip of the ticket without one or more of its leading
// zeros.
fn Format.may_be_short_for(self, characters: [u8], ticket: [u8]) -> Bool {
  claim result == @is_near_without_zeros(characters, ticket)

  for at in 0..ticket.size - min_typed {
    if ticket[at] != @checker.alphabet[0] { return false }

    // A wide ticket may have many zeros, and most of its ends are too long to be worth comparing.
    rest = ticket[at + 1..]
    if rest.size <= characters.size + 1 and is_within_a_slip(characters, rest) { return true }
  }

  false
}

// Whether each break in short text, which has `found` characters, is one that the layout has.
fn Format.breaks_fit(self, typed: [u8], found: Size) -> Bool {
  spec alphabet = @checker.alphabet.bytes

  proved require found == kept(alphabet, typed).size and found < @length
  claim result == not @has_stray_break(typed)

  var to_left = 0
  for at, byte in typed {
    invariant to_left == kept(alphabet, typed[..at]).size

    proof kept_of_joined(alphabet, typed[..at], typed[at..])
    if @meanings[byte] is not :skipped {
      to_left += 1
    } else if 0 < to_left < found and not @may_break[found - to_left] {
      return false
    }
  }

  true
}

// Returns the typed characters that count, or none as soon as they're too many for one slip.
fn Format.characters_in(self, typed: [u8]) -> List<u8>? {
  spec left = kept(@checker.alphabet.bytes, typed)

  claim (result is none) == (left.size > @length + 1)
  claim if result is some(characters) { characters == left }

  var characters = List<u8>()
  for at, byte in typed {
    invariant characters == kept(@checker.alphabet.bytes, typed[..at])
    invariant characters.size <= @length + 1

    match @meanings[byte] {
      :skipped => {}
      :foreign => characters.push(byte)
      :symbol(_, character) => characters.push(character)
    }

    if characters.size > @length + 1 { return none }
  }

  characters
}

fn Format.fits(self, serial: Int) -> Bool { 0 <= serial < @serial_count }

// Returns what goes in place of the #s: the serial's digits, and then their check character.
fn Format.characters_of(self, serial: Size) -> List<u8> {
  claim result == @ticket_of(serial)

  var characters = spell(@checker.alphabet, serial, @length - 1)
  last = @checker.check_character(characters) catch _ { never }
  characters.push(u8(Int(last)))
  characters
}

fn test_layout_characters(layout: [u8], alphabet: [u8]) fails BadLayout {
  for at, byte in layout {
    if byte == '#' { continue }
    if byte != ' ' and byte != '-' { fail :unknown_character(at) }

    // Reading couldn't tell this from one of the ticket's own characters.
    if alphabet.has(byte) { fail :separator_in_alphabet(at) }
  }
}

// Returns whether the layout has a space or a dash with no #s to its right, with one, and so on.
fn separators_in(layout: [u8]) -> [Bool; max_length] {
  claim every to_right in 0..max_length { result[to_right] == has_separator(layout, to_right) }

  var separators = [false; max_length], to_right = 0
  for at, byte in reverse layout {
    invariant to_right == places_in(layout[at..])

    if byte == '#' { to_right += 1 } else if to_right < max_length { separators[to_right] = true }
  }

  separators
}

// Returns how many numbers have this many digits, or none if that's more than a format may hold.
fn count_serials(base: SymbolCount, digits: Size) -> Size? {
  claim (result is none) == (Int(base).power(digits) > max_serial_count)
  claim if result is some(count) { count == Int(base).power(digits) }

  var count = 1
  for done in 0..digits {
    invariant count == Int(base).power(done) and count <= max_serial_count

    proof power_grows_with_exponent(base, done + 1, digits)
    count *= base
    if count > max_serial_count { return none }
  }

  count
}

// The definitions that the claims use.

spec fn places_in(layout: [u8]) -> Int { layout.count(byte => byte == '#') }

spec fn may_be_in_layout(byte: u8, alphabet: [u8]) -> Bool {
  byte == '#' or (byte is ' ' | '-' and not alphabet.has(byte))
}

spec fn is_first_fault(layout: [u8], alphabet: [u8], at: Int) -> Bool {
  0 <= at < layout.size
    and not may_be_in_layout(layout[at], alphabet)
    and every earlier in 0..at { may_be_in_layout(layout[earlier], alphabet) }
}

// The layout, with its #s replaced by the characters in turn.
spec fn laid_out(layout: [u8], characters: [u8]) -> [u8] {
  last = layout.last() else return []
  before = layout[..layout.size - 1]
  laid_out(before, characters)
    + [if last == '#' { characters.get(places_in(before)) else last } else { last }]
}

spec fn Format.is_scan_of(self, scan: Scan, characters: [u8]) -> Bool {
  alphabet = @checker.alphabet.bytes
  stored = characters[..min(characters.size, @length)]
  scan.found == characters.size
    and (every at in 0..max_length { scan.padded[at] == alphabet[0] })
    and scan.padded[max_length..max_length + stored.size] == stored
    and scan.serial == value_of(alphabet, stored[..max(stored.size - 1, 0)])
    and scan.serial * alphabet.size + scan.check_symbol == value_of(alphabet, stored)
}

// Whether these are the characters of some serial's ticket.
pub spec fn Format.is_ticket(self, characters: [u8]) -> Bool {
  characters.size == @length and @checker.state_after(characters) == 0
}

pub spec fn Format.is_short_text(self, characters: [u8]) -> Bool { 2 <= characters.size < @length }

// Short text with its zeros put back, and any other text as it is.
pub spec fn Format.with_zeros(self, characters: [u8]) -> [u8] {
  if not @is_short_text(characters) { return characters }
  zeros(@checker.alphabet.bytes, @length - characters.size) + characters
}

// At least two of the ticket's characters have to remain.
spec fn Format.is_near_without_zeros(self, characters: [u8], ticket: [u8]) -> Bool {
  any count in 1..=ticket.size - 2 {
    (every byte in ticket[..count] { byte == @checker.alphabet[0] })
      and is_near(characters, ticket[count..])
  }
}

// Whether the layout has a space or a dash with this many #s to its right.
spec fn has_separator(layout: [u8], to_right: Int) -> Bool {
  any at in 0..layout.size { layout[at] != '#' and places_in(layout[at..]) == to_right }
}

// Whether something is skipped between two characters that count, and the layout has no space or
// dash there, counting from the right.
pub spec fn Format.has_stray_break(self, typed: [u8]) -> Bool {
  alphabet = @checker.alphabet.bytes
  any at in 0..typed.size {
    is_skipped(alphabet, typed[at])
      and kept(alphabet, typed[..at]).size > 0
      and kept(alphabet, typed[at..]).size > 0
      and not has_separator(@layout.bytes, kept(alphabet, typed[at..]).size)
  }
}

// Whether these are one ticket without its first zero, and another with a character dropped.
pub spec fn Format.is_ambiguous(self, characters: [u8]) -> Bool {
  characters.size == @length - 1
    and @is_ticket(@with_zeros(characters))
    and any byte in characters { byte != @checker.alphabet[0] }
}

// A serial's digits, and then the one character that makes them valid.
pub spec fn Format.ticket_of(self, serial: Int) -> [u8] {
  require serial >= 0
  claim @is_ticket(result)

  alphabet = @checker.alphabet.bytes
  digits = digits_of(alphabet, serial, @length - 1)
  row = @checker.table.rows[@checker.state_after(digits)]
  pigeonhole_in_range(row, entry => entry, 0, row.size)
  digits + [alphabet[row.find(0) else 0]]
}

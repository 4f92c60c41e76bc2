// The laws that Damm's method promises, for every checker and tickets of every length, and those
// that ticket formats add. This file is only here for its proofs.
import ./src/checker { Checker }
import ./src/format { Format, a_layout_is_skipped }
import ./src/method { rejected }
import ./src/numerals { a_value_keeps_its_digits, digits_keep_their_value, value_of, zeros }
import ./src/slips { differ_only_at, is_near, is_slip_at }
import ./src/typing {
  first_bytes_of, is_foreign, kept, kept_of_joined, only_first_bytes_count,
  skipping_keeps_text_near, zeros_are_kept,
}

// A checker's laws.

// The wrong character may be any byte, and `at` may be the check character's position.
pub proof fn a_changed_character_is_caught(checker: Checker, ticket: [u8], typed: [u8], at: Size) {
  require checker.is_valid(ticket)
  require typed.size == ticket.size, at < ticket.size
  require typed[at] != ticket[at]
  require every i in 0..ticket.size { i == at or typed[i] == ticket[i] }

  claim not checker.is_valid(typed)

  // No row of the table repeats an entry, so the change leaves the two folds apart.
  folds_stay_apart(checker, ticket, typed, at + 1)
}

pub proof fn a_swap_is_caught(checker: Checker, ticket: [u8], typed: [u8], at: Size) {
  require checker.is_valid(ticket)
  require typed.size == ticket.size, at + 1 < ticket.size
  require ticket[at] != ticket[at + 1], typed[at] == ticket[at + 1], typed[at + 1] == ticket[at]
  require every i in 0..ticket.size { i == at or i == at + 1 or typed[i] == ticket[i] }

  claim not checker.is_valid(typed)

  a_swap_parts_states(checker, checker.state_after(ticket[..at]), ticket[at], ticket[at + 1])
  folds_stay_apart(checker, ticket, typed, at + 2)
}

// A format's laws. In all of them, a refusal is none.

spec fn serial_read(format: Format, typed: Str) -> Size? {
  some(format.read(typed)) catch _ { none }
}

pub proof fn a_printed_ticket_reads_back(format: Format, serial: Int) {
  require 0 <= serial < format.serial_count

  claim serial_read(format, format.print(serial)) is some(found) and found == serial

  a_layout_is_skipped(format.checker.alphabet.bytes, format.layout.bytes, format.ticket_of(serial))
  digits_keep_their_value(format.checker.alphabet.bytes, serial, format.length - 1)
}

// Text of the full length whose check character matches is always read, wherever its breaks are.
// Its serial is the number before that character.
pub proof fn valid_full_text_reads_as_its_number(format: Format, typed: Str) {
  spec alphabet = format.checker.alphabet.bytes
  spec counted = kept(alphabet, typed.bytes)

  require every byte in typed.bytes { not is_foreign(alphabet, byte) }
  require counted.size == format.length, format.checker.is_valid(counted)

  claim serial_read(format, typed) is some(found)
    and found == value_of(alphabet, counted[..counted.size - 1])
}

// Short text is accepted whenever the full text is, unless it's one zero short, is too little, or
// has a break that the layout doesn't.
pub proof fn short_text_reads_as_if_typed_out(format: Format, short: Str, full: Str, count: Size) {
  spec alphabet = format.checker.alphabet.bytes
  spec found = kept(alphabet, short.bytes).size
  spec from_short = serial_read(format, short)
  spec from_full = serial_read(format, full)

  require full.bytes == zeros(alphabet, count) + short.bytes
  require found + count == format.length

  claim from_short is none or from_short == from_full
  claim if found >= 2 and count != 1 and not format.has_stray_break(short.bytes) {
    from_short == from_full
  }

  kept_of_joined(alphabet, zeros(alphabet, count), short.bytes)
  zeros_are_kept(alphabet, count)
}

// Nothing is guessed that the desk isn't told of. So if no zeros were put back, the clerk typed the
// whole of that serial's own ticket.
pub proof fn only_the_counted_zeros_are_guessed(format: Format, typed: Str) {
  spec alphabet = format.checker.alphabet.bytes
  spec counted = kept(alphabet, typed.bytes)
  spec outcome = some(format.read_counting_zeros(typed)) catch _ { none }

  claim if outcome is some(reading) {
    format.ticket_of(reading.serial) == zeros(alphabet, reading.zeros_put_back) + counted
  }

  // The serial gives back its digits, and only one check character goes with those.
  if outcome is some(reading) {
    full = format.with_zeros(counted)
    ticket = format.ticket_of(reading.serial)
    last = format.length - 1
    a_value_keeps_its_digits(alphabet, full[..last])
    if full[last] != ticket[last] {
      a_changed_character_is_caught(format.checker, ticket, full, last)
    }

    prove ticket == full
  }
}

// Text that's refused for being one zero short is always another ticket without its last character.
pub proof fn ambiguous_text_may_be_another_ticket(format: Format, typed: [u8]) {
  require format.is_ambiguous(typed)

  claim any last in format.checker.alphabet.bytes {
    format.is_ticket(typed + [last]) and typed + [last] != format.with_zeros(typed)
  }

  // Any text starts some ticket, and only zeros are the same with a zero before them as after.
  other = typed + [u8(Int(format.checker.check_character(typed) catch _ { never }))]
  prove format.is_ticket(other)
}

// The clerk meant to type the ticket as it was printed, with all its zeros. The slip may be
// anywhere, even at a space or a dash, and of any character.
pub proof fn a_slip_with_all_zeros_typed_never_loses_the_serial(
  format: Format,
  serial: Int,
  typed: Str,
  open: [Int],
) {
  require 0 <= serial < format.serial_count
  require is_near(first_bytes_of(typed.bytes), format.print(serial).bytes)

  // It's either refused or read as its own serial.
  claim if serial_read(format, typed) is some(found) { found == serial }
  claim if open.has(serial) { format.suggest(typed, open).has(serial) }

  alphabet = format.checker.alphabet.bytes
  printed = format.print(serial).bytes
  ticket = format.ticket_of(serial)
  counted = kept(alphabet, typed.bytes)

  a_layout_is_skipped(alphabet, format.layout.bytes, ticket)
  only_first_bytes_count(alphabet, typed.bytes)
  skipping_keeps_text_near(alphabet, first_bytes_of(typed.bytes), printed)

  full = format.with_zeros(counted)
  prove every at in 0..=ticket.size {
    if is_slip_at(counted, ticket, at)
        and format.is_ticket(full)
        and not format.is_ambiguous(counted) {
      full == ticket
    }
  } by {
    a_slip_makes_no_other_ticket(format, ticket, counted, at)
    a_drop_makes_no_other_ticket(format, ticket, counted, at)
  }

  digits_keep_their_value(alphabet, serial, format.length - 1)
}

// The clerk meant to type the ticket without `count` of its zeros, with breaks anywhere.
pub proof fn a_slip_in_short_text_never_loses_the_serial(
  format: Format,
  serial: Int,
  count: Size,
  meant: [u8],
  typed: Str,
  open: [Int],
) {
  spec alphabet = format.checker.alphabet.bytes

  require 0 <= serial < format.serial_count, open.has(serial)
  require zeros(alphabet, count) + kept(alphabet, meant) == format.ticket_of(serial)
  require kept(alphabet, meant).size >= 2
  require is_near(first_bytes_of(typed.bytes), meant)
  require format.is_short_text(kept(alphabet, typed.bytes))

  claim format.suggest(typed, open).has(serial)

  only_first_bytes_count(alphabet, typed.bytes)
  skipping_keeps_text_near(alphabet, first_bytes_of(typed.bytes), meant)
}

// The lemmas that those laws use.

proof fn a_slip_makes_no_other_ticket(format: Format, ticket: [u8], typed: [u8], at: Int) {
  require format.is_ticket(ticket)

  claim if is_slip_at(typed, ticket, at) and format.is_ticket(typed) { typed == ticket }

  // A dropped or added character changes the length, and Damm's method catches the other two.
  if is_slip_at(typed, ticket, at) and format.is_ticket(typed) and typed != ticket {
    if typed[at + 1..] == ticket[at + 1..] {
      a_changed_character_is_caught(format.checker, ticket, typed, at)
    } else {
      a_swap_is_caught(format.checker, ticket, typed, at)
    }
  }
}

proof fn a_drop_makes_no_other_ticket(format: Format, ticket: [u8], typed: [u8], at: Int) {
  require format.is_ticket(ticket)

  spec full = format.with_zeros(typed)
  spec is_read = format.is_ticket(full) and not format.is_ambiguous(typed)

  claim if differ_only_at(typed, 0, ticket, 1, at) and is_read { full == ticket }

  // What's left is all zeros, so the zero that's put back is the dropped character, changed.
  if differ_only_at(typed, 0, ticket, 1, at) and is_read {
    prove every i in 0..ticket.size { i == at or full[i] == ticket[i] }
    if full[at] != ticket[at] {
      a_changed_character_is_caught(format.checker, ticket, full, at)
    }
  }
}

// Two folds in such states can't both be valid.
spec fn are_apart(s: u8, t: u8) -> Bool { s != t or s == rejected }

// The table is weakly totally anti-symmetric.
proof fn a_swap_parts_states(checker: Checker, state: u8, a: u8, b: u8) {
  require a != b

  claim are_apart(checker.step(checker.step(state, a), b), checker.step(checker.step(state, b), a))
}

// No column of the table repeats an entry, so the same characters never bring two folds together.
proof fn folds_stay_apart(checker: Checker, a: [u8], b: [u8], from: Int) {
  require a.size == b.size, 0 <= from <= a.size
  require every i in from..a.size { a[i] == b[i] }
  require are_apart(checker.state_after(a[..from]), checker.state_after(b[..from]))
  decreases a.size - from

  claim are_apart(checker.state_after(a), checker.state_after(b))

  if from < a.size { folds_stay_apart(checker, a, b, from + 1) }
}

// Tries formats on many inputs at once: every slip in a ticket, and all kinds of text against the
// slow model in plain.tests.

import random
import /src/checker { Checker }
import /src/format { BadSerial, Format }
import /src/plain
import /src/samples {
  any_format, bare_ticket, desk, digits, format_of, small_serial, where_zeros_matter,
}

fn model_of(format: Format) -> plain.Format {
  plain.Format {
    alphabet: format.checker.alphabet,
    rows: format.checker.table.rows,
    layout: format.layout,
  }
}

// Reads the text in both ways, which have to agree.
fn outcome_of(format: Format, typed: Str) -> plain.Outcome {
  counted = format.read_counting_zeros(typed) catch reason {
    expect format.read(typed) fails reason
    return match reason {
      :not_in_alphabet(at) => :foreign_at(at)
      :wrong_length(found, wanted) => :length(found, wanted)
      :wrong_check_character => :mismatch
    }
  }

  expect format.read(typed) == counted.serial
  :serial(counted.serial, counted.zeros_put_back)
}

fn expect_plain_answers(format: Format, typed: Str, open: [Int]) {
  model = model_of(format)
  expect outcome_of(format, typed) == model.read(typed)
  expect format.suggest(typed, open) == model.suggest(typed, open)
}

// Each bit of a mask says whether there's a separator at that place.
fn with_breaks(characters: Str, separator: Str, mask: Int) -> Text {
  var text = ""
  for at in 0..=characters.size {
    if (mask >> at) % 2 == 1 { text.add(separator) }
    if at < characters.size { text.push(Ascii(characters[at])) }
  }

  text
}

// One slip never loses a serial.

test "a printed ticket with one slip is never misread, and is always suggested" {
  format = any_format()
  var rng = random.new(1)
  for serial in [0, format.serial_count - 1]
      + List.filled_by(20, _ => rng.below(format.serial_count)) {
    keys = (format.checker.alphabet + "aAbBzZ -\té🧺").char_list()
    for slip in plain.slips_of(format.print(serial).char_list(), keys) {
      typed = plain.text_of(slip)
      if outcome_of(format, typed) is :serial(other, _) { expect other == serial }
      expect format.suggest(typed, [serial]) == [serial]
    }
  }
}

test "short text with one wrong key or swap is never misread, and is always suggested" {
  format = desk()
  for serial in 0..1000 by 7 {
    ticket = bare_ticket(format, serial)
    for size in "{serial}".size + 1..=5 {
      for slip in plain.slips_of(ticket.last_bytes(size).char_list(), (digits + "é").char_list()) {
        if slip.size != size { continue }
        typed = plain.text_of(slip)
        if outcome_of(format, typed) is :serial(other, _) { expect other == serial }
        expect format.suggest(typed, [serial]) == [serial]
      }
    }
  }
}

test "short text with any one slip is always suggested" (number: Int, places: u8) {
  format = any_format()
  model = model_of(format)
  serial = small_serial(format, number, places)
  keys = (format.checker.alphabet.first_bytes(10) + "aZ -é").char_list()
  for meant in model.shortenings_of(model.spell_ticket(serial) else panic("it fits")) {
    for slip in plain.slips_of(meant, keys) {
      typed = plain.text_of(slip)
      is_short = 2 <= model.kept_characters(typed).size < format.length
      if is_short { expect format.suggest(typed, [serial]) == [serial] }
    }
  }
}

// The answers are the slow model's.

test "any serial gets the plain ticket, which reads back" (number: Int) {
  format = any_format()
  for serial in [number, number.floor_mod(format.serial_count), format.serial_count] {
    if model_of(format).print(serial) is some(ticket) {
      expect format.print(serial) == ticket and format.read(ticket) == serial
    } else {
      expect format.print(serial) fails BadSerial { .. }
    }
  }
}

test "every way to break up text gets the plain answers, in every layout of five #s" {
  set_time_limit(120s)
  checker = Checker(digits)
  for layout_mask in 0..64 {
    format = Format(checker, with_breaks("#####", "-", layout_mask))
    for characters in ["78", "79", "078", "0000", "0078", "00078"] {
      for mask in 0..2 << characters.size {
        typed = with_breaks(characters, " \t", mask)
        expect outcome_of(format, typed) == model_of(format).read(typed)
      }
    }
  }
}

test "any ticket's end, as printed or with breaks anywhere, gets the plain answers" (
  number: Int,
  places: u8,
  first_break: u8,
  second_break: u8,
) {
  format = any_format()
  serial = small_serial(format, number, places)
  open = [serial + 1, serial]

  printed = format.print(serial)
  for size in 0..=printed.size { expect_plain_answers(format, printed.last_bytes(size), open) }

  bare = bare_ticket(format, serial)
  for size in 0..=bare.size {
    mask = (1 << (Int(first_break) % (size + 1))) | (1 << (Int(second_break) % (size + 1)))
    expect_plain_answers(format, with_breaks(bare.last_bytes(size), "\n", mask), open)
  }
}

test "every text of up to five keys gets the plain answers" {
  set_time_limit(120s)
  format = format_of("aBb", "#-##")
  keys = "aABb-é".char_list()
  for size in 0..=5 {
    for code in 0..keys.size.pow(size) {
      typed = List.filled_by(size, at => keys[code / keys.size.pow(at) % keys.size])
      expect_plain_answers(format, plain.text_of(typed), List.filled_by(11, i => 9 - i))
    }
  }
}

// With this table, serial 0's ticket is all zeros at some lengths and not at others.
test "every text of zeros and ones gets the plain answers, even if 0·0 isn't 0" {
  format = Format(where_zeros_matter("012"), "#".repeat(each(2..=6)))
  for size in 1..=format.length {
    for code in 0..1 << size {
      expect_plain_answers(format, code.to_radix(2, size), [0, 1, 3, 4, 9])
    }
  }
}

test "every character up to U+017F gets the plain answers" {
  format = any_format()
  ticket = format.print(0).trim_chars(ascii_set(" -"))
  for code in 0..0x180 {
    key = Char.of(u32(code)) else panic("that's a character")
    expect_plain_answers(format, "{key}{ticket}", [0])
    expect_plain_answers(format, "{key}{ticket.last_bytes(ticket.size - 1)}", [0])
  }
}

// A ticket's neighbours are open too, and the text is that ticket with some of it typed over.
test "generated text gets the plain answers" (
  number: Int,
  others: List<Int>,
  from: u8,
  size: u8,
  text: Text,
) {
  format = any_format()
  serial = number.floor_mod(format.serial_count)
  ticket = format.print(serial)
  before = ticket.first_bytes(Int(from) % (ticket.size + 1))
  after = ticket.last_bytes(max(ticket.size - before.size - Int(size) % 3, 0))
  open = others.first_items(4) + [serial + 1, serial, serial - 1, serial]
  for typed in [text, before + text.first_bytes(4) + after, before + after] {
    expect_plain_answers(format, typed, open)
  }
}

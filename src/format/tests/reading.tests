// The README's rules for reading, each with its examples.

import /src/format { BadTicket, Format, Reading }
import /src/samples { bare_ticket, desk, digits, format_of, hex, published, where_zeros_matter }

fn without_zeros(number: Str, min_size: Size) -> Text {
  number.last_bytes(max(number.size - number.bytes.skip(0, "0"), min_size))
}

// Skipping and changing case.

test "a ticket is read, whatever is skipped in it" {
  expect desk().read(each("407-213", "407213", " 40 72 13\r\n", "\t4-0--7213-")) == 40721
  expect desk().read("123-456") == 12345
  expect format_of(digits, "#".repeat(16)).read("9999999999999998") == 999_999_999_999_999
}

test "what's in the alphabet isn't skipped" {
  format = format_of("0123456789-", "### ###")
  expect format.print(10).starts_with("000 0-")
  expect format.read(format.print(10)) == 10
  expect format.read(format.print(10) + "-") fails :wrong_length(7, 6)
}

test "a no-break space isn't skipped, and a combining accent is a character of its own" {
  expect desk().read("407\u{A0}213") fails :not_in_alphabet(3)
  expect desk().read("407-2e\u{301}3") fails :not_in_alphabet(5)
}

test "a letter is read in its other case, unless the alphabet has it" {
  expect format_of(hex, "## ###").read(each("BE EF7", "be-ef7")) == 48879
  expect format_of("0123456789abcdef", "## ###").read("BE ef7") == 48879
  expect format_of("abAB", "####").read("bABb") == 27
  expect format_of("abAB", "####").read("BABb") fails :wrong_check_character

  // These differ from the alphabet's characters as two cases do, but they aren't letters.
  expect format_of("@[0", "##").read(each("``", "\{\{")) fails :not_in_alphabet(0)
}

// Refusals.

test "a refused ticket gets the first reason that applies" {
  (typed, reason) = each(
    ("4072130", BadTicket.wrong_length(7, 6)),
    ("0407213", BadTicket.wrong_length(7, 6)),
    ("40721", BadTicket.wrong_check_character),
    ("", BadTicket.wrong_length(0, 6)),
    ("9999999999-9999999999-9999999999", BadTicket.wrong_length(30, 6)),
    ("470-213", BadTicket.wrong_check_character),
    ("4O7-21", BadTicket.not_in_alphabet(1)),
    ("40-7é213", BadTicket.not_in_alphabet(4)),
    ("407–213", BadTicket.not_in_alphabet(3)),
    ("9999999999-9999999999?!", BadTicket.not_in_alphabet(21)),
  )

  expect desk().read(typed) fails reason
}

test "refused short text gets the first reason that applies" {
  (typed, reason) = each(
    ("79", BadTicket.wrong_check_character),
    ("87", BadTicket.wrong_check_character),
    ("-7O8", BadTicket.not_in_alphabet(2)),
    ("O", BadTicket.not_in_alphabet(0)),
    ("8", BadTicket.wrong_length(1, 6)),
    ("0", BadTicket.wrong_length(1, 6)),
    ("0000078", BadTicket.wrong_length(7, 6)),
  )

  expect desk().read(typed) fails reason
}

test "text is refused for the same reason when its zeros are counted" {
  (typed, reason) =
    each(("79", BadTicket.wrong_check_character), ("40713", BadTicket.wrong_length(5, 6)))

  expect desk().read_counting_zeros(typed) fails reason
  expect desk().read(typed) fails reason
}

test "a refused ticket's message says what's wrong" {
  expect "{BadTicket.not_in_alphabet(1)}"
    == "the character at position 1, counting from 0, isn't in the alphabet"
  expect "{BadTicket.wrong_length(7, 6)}" == "a ticket has 6 characters, and this one has 7"
  expect "{BadTicket.wrong_check_character}" == "the check character doesn't match"
}

// Short text gets its zeros put back.

test "leading zeros may be left out" {
  expect desk().read(each("78", "078", "0-078", "000-078")) == 7
  expect desk().read("4079") == 407
  expect desk().read("120") == 12
  expect desk().read("00") == 0
  expect format_of(digits, "####-####-####-####").read("407213") == 40721
  expect format_of(hex, "## ###").read("be5") == 190
}

test "every serial of the desk's format reads back without two or more of its zeros" {
  format = desk()
  for serial in 0..1000 {
    ticket = bare_ticket(format, serial)
    for size in "{serial}".size + 1..=4 { expect format.read(ticket.last_bytes(size)) == serial }
  }
}

test "zero is the alphabet's first character" {
  format = format_of("ABCDEFGHJKLM", "###-###")
  expect format.print(14) == "AAA-BCB"
  expect format.read("bcb") == 14
  expect format.read("0BCB") fails :not_in_alphabet(0)
}

test "half a ticket can be told from a whole one, by the zeros that were put back" {
  (typed, serial, zeros_put_back) = each(
    ("507", 50, 3),
    ("000-507", 50, 0),
    ("507-000", 50700, 0),
    ("78", 7, 4),
    ("0-078", 7, 2),
    ("00-000", 0, 1),
  )

  expect desk().read_counting_zeros(typed) == Reading { serial, zeros_put_back }
  expect desk().read(typed) == serial
}

test "with two #s, no text is short" {
  format = format_of(digits, "##")
  expect format.read_counting_zeros("7 8") == Reading { serial: 7, zeros_put_back: 0 }
  expect format.read("8") fails :wrong_length(1, 2)
}

test "short text is read by the same rules with the published table" {
  format = Format(published(), "###-###")
  expect format.print(572) == "005-724"
  expect format.read_counting_zeros("5-724") == Reading { serial: 572, zeros_put_back: 2 }
  expect format.read("57-24") fails :wrong_length(4, 6)
  expect format.read("524") fails :wrong_check_character
}

test "short text is checked with its zeros put back, even if 0·0 isn't 0" {
  format = Format(where_zeros_matter("012"), "#####")
  expect format.print(0) == "00002"
  expect format.read_counting_zeros("02") == Reading { serial: 0, zeros_put_back: 3 }
}

// Short text may only have the layout's breaks.

test "short text may have the layout's breaks, counting from the right" {
  expect desk().read(each("4079", "4-079", "4 079", "4 - 079")) == 407
  expect desk().read(each("-78-", " 78\r\n")) == 7
  expect desk().read("4-078") fails :wrong_check_character

  (alphabet, layout, typed, serial, zeros_put_back) = each(
    (digits, "####-####-####-####", "40-7213", 40721, 10),
    (digits, "#####-###", "407-213", 40721, 2),
    ("ABCDEFGHJKLM", "###-###", "a-bcb", 14, 2),
  )

  expect format_of(alphabet, layout).read_counting_zeros(typed)
    == Reading { serial, zeros_put_back }
}

test "short text may have any of a layout's several breaks, and no other" {
  eight = format_of(digits, "##-###-###")
  expect eight.print(40721) == "00-407-213"
  expect eight.read_counting_zeros("407-213") == Reading { serial: 40721, zeros_put_back: 2 }
  expect eight.read("0-407-213") fails :wrong_length(7, 8)  // This is one zero short.
  expect eight.read("40-72-13") fails :wrong_length(6, 8)

  sixteen = format_of(digits, "####-####-####-####")
  expect sixteen.read_counting_zeros(each("9081-7263-5441", "9081 72635441"))
    == Reading { serial: 90_817_263_544, zeros_put_back: 4 }
  expect sixteen.read("908-17263-5441") fails :wrong_length(12, 16)
}

test "short text with a break that the layout doesn't have is refused for its length" {
  (typed, reason) = each(
    (" 7 8", BadTicket.wrong_length(2, 6)),
    ("7 9", BadTicket.wrong_length(2, 6)),
    ("000-00", BadTicket.wrong_length(5, 6)),
    ("7 O8", BadTicket.not_in_alphabet(2)),
  )

  expect desk().read(typed) fails reason
  expect format_of(digits, "######").read("4-079") fails :wrong_length(4, 6)
  expect format_of("ABCDEFGHJKLM", "###-###").read("b-cb") fails :wrong_length(3, 6)
}

test "text of the full length may have breaks anywhere" {
  (typed, serial) = each((" 40 72 13", 40721), ("120 135", 12013))
  expect desk().read_counting_zeros(typed) == Reading { serial, zeros_put_back: 0 }
}

test "two numbers aren't read as a third" {
  typed = each("78 78", "12-34", "280-1", "0-0-78", "78\n78", "78\r\n78\r\n")
  expect desk().read(typed) fails :wrong_length(4, 6)
  expect format_of(digits, "####-####-####-####").read("407213 407213") fails :wrong_length(12, 16)
}

test "two short tickets with a space between them are only read if they make up the full length" {
  format = desk()
  tickets = List.filled_by(100, serial => without_zeros(bare_ticket(format, serial), 2))
  for first in tickets {
    for second in tickets {
      found = first.size + second.size
      if found != 6 {
        expect format.read("{first} {second}") fails :wrong_length(found, 6)
      }
    }
  }
}

test "a ticket that's said without each group's zeros is never read as another serial" {
  format = format_of(digits, each("###-###", "##-#-###"))
  for serial in 0..format.serial_count {
    typed = format.print(serial).split('-').map(group => without_zeros(group, 1)).join("-")
    expect (format.read(typed) catch _ { serial }) == serial
  }
}

// Just one zero can't be left out.

test "one zero isn't put back if the text may be another ticket with a character dropped" {
  // This is 407-213 without its 2.
  expect desk().read("040-713") == 4071
  expect desk().read(each("407-13", "40713", "40-713")) fails :wrong_length(5, 6)

  // This is 000-780 without its last 0.
  expect desk().read(each("000-78", "00078", "00-078")) fails :wrong_length(5, 6)

  // No other ticket has five zeros.
  expect desk().read("00000") == 0
}

// Which layouts make a format, and why the others are refused.

import /src/format { BadLayout }
import /src/samples { all_ascii, digits, format_of, hex }

test "a format says how many serials it holds" {
  expect format_of(digits, "###-###").serial_count == 100_000
  expect format_of(digits, " -#--# ").serial_count == 10
  expect format_of(digits, "#".repeat(16)).serial_count == 1_000_000_000_000_000
  expect format_of(hex, "#".repeat(13)).serial_count == 1 << 48
  expect format_of(all_ascii(), "#".repeat(8)).serial_count == 1 << 49
  expect format_of("x", "#".repeat(16)).serial_count == 1
  expect format_of("0123456789-", "### ###").serial_count == 161_051
}

test "a bad layout is refused" {
  expect format_of(digits, "H###") fails BadLayout.unknown_character(0)
  expect format_of(digits, each("##\t#", "##é#", "##0#")) fails BadLayout.unknown_character(2)
  expect format_of("0123456789-", "###-###") fails BadLayout.separator_in_alphabet(3)
  expect format_of("0123456789 ", "#-# #") fails BadLayout.separator_in_alphabet(3)
  expect format_of(digits, "") fails BadLayout.wrong_length(0)
  expect format_of(digits, "#") fails BadLayout.wrong_length(1)
  expect format_of(digits, "#".repeat(17)) fails BadLayout.wrong_length(17)
  expect format_of(hex, "#".repeat(14)) fails BadLayout.too_many_serials

  // This count wouldn't fit in an Int.
  expect format_of(all_ascii(), "#".repeat(16)) fails BadLayout.too_many_serials
}

test "a layout with several faults is refused for the first that applies" {
  expect format_of(hex, "#".repeat(17) + "H") fails BadLayout.unknown_character(17)
  expect format_of("0123456789-", "#-H") fails BadLayout.separator_in_alphabet(1)
  expect format_of(hex, "#".repeat(17)) fails BadLayout.wrong_length(17)
}

test "a refused layout's message says what to mend" {
  (problem, message) = each(
    (
      BadLayout.unknown_character(0),
      "the layout's character at position 0 isn't #, a space or a dash",
    ),
    (
      BadLayout.separator_in_alphabet(3),
      "the layout's space or dash at position 3 is in the alphabet",
    ),
    (BadLayout.wrong_length(17), "a layout has from 2 to 16 #s, and this one has 17"),
    (BadLayout.too_many_serials, "the layout would hold more than 10^15 serials"),
  )

  expect "{problem}" == message
}

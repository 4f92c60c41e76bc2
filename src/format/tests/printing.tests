// What a serial prints as, and that it reads back.

import /src/format { BadSerial }
import /src/samples { desk, digits, format_of, hex }

// If this fails, mend the code: the change would void tickets that are printed.
test "a serial is printed in the layout, with its check character" {
  (alphabet, layout, serial, ticket) = each(
    (digits, "###-###", 40721, "407-213"),
    (digits, "###-###", 7, "000-078"),
    (digits, "###-###", 0, "000-000"),
    (digits, "###-###", 99999, "999-994"),
    (digits, "- #####--# ", 40721, "- 40721--3 "),
    (digits, "################", 999_999_999_999_999, "9999999999999998"),
    (hex, "## ###", 48879, "BE EF7"),
    ("abAB", "####", 27, "bABb"),
    ("x", "#-#", 0, "x-x"),
  )

  expect format_of(alphabet, layout).print(serial) == ticket
}

test "a # in the layout is a place for a character, even if the alphabet has #" {
  format = format_of("01#", "##-##")
  expect format.serial_count == 27

  (serial, ticket) = each((5, "01-#1"), (26, "##-##"))
  expect format.print(serial) == ticket and format.read(ticket) == serial
}

test "a serial that's negative or doesn't fit is refused" {
  serial = each(100_000, -1, Int.max_value(), Int.min_value())
  expect desk().print(serial) fails BadSerial { serial, serial_count: 100_000 }
}

expect "{BadSerial { serial: -1, serial_count: 100_000 }}" == "serial -1 isn't from 0 to 99999"

test "every serial of the desk's format reads back" {
  format = desk()
  for serial in 0..100_000 { expect format.read(format.print(serial)) == serial }
}

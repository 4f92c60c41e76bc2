// Prints a serial as a ticket.

part of format

pub data BadSerial { serial: Int, serial_count: Size }

BadSerial is Shown {
  fn text(self) -> Text { "serial {@serial} isn't from 0 to {@serial_count - 1}" }
}

// Returns the serial's ticket, in the layout.
pub fn Format.print(self, serial: Int) -> Text fails BadSerial {
  claim succeeds == (0 <= serial < @serial_count)
  claim if succeeds { result.bytes == laid_out(@layout.bytes, @ticket_of(serial)) }
  claim never panics

  if not @fits(serial) { fail BadSerial { serial, serial_count: @serial_count } }

  characters = @spell_ticket(serial)
  var ticket = List<Ascii>(), used = 0
  for at, byte in @layout.bytes {
    invariant used == places_in(@layout.bytes[..at])

    if byte == '#' {
      ticket.push(Ascii(characters[used]))
      used += 1
    } else {
      ticket.push(Ascii(byte))
    }
  }

  Text.of(ticket)
}

// Returns what goes in place of the #s: the serial's digits, and then their check character.
fn Format.spell_ticket(self, serial: Size) -> List<u8> {
  claim result == @ticket_of(serial)

  var characters = spell(@checker.alphabet, serial, @length - 1)
  last = @checker.check_character(characters) catch _ { never }
  characters.push(u8(Int(last)))
  characters
}

// The definitions that the claims use.

// A serial's digits, and then the one character that makes them valid.
pub spec fn Format.ticket_of(self, serial: Int) -> [u8] {
  require serial >= 0
  claim @is_ticket(result)

  alphabet = @checker.alphabet.bytes
  digits = digits_of(alphabet, serial, @length - 1)
  row = @checker.table.rows[@checker.state_after(digits)]
  pigeonhole_in_range(row, entry => entry, 0, row.size)
  digits + [alphabet[row.find(0) else 0]]
}

// The layout, with its #s replaced by the characters in turn.
spec fn laid_out(layout: [u8], characters: [u8]) -> [u8] {
  last = layout.last() else return []
  before = layout[..layout.size - 1]
  laid_out(before, characters)
    + [if last == '#' { characters.get(places_in(before)) else last } else { last }]
}

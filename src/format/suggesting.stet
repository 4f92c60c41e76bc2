// Suggests which of the open tickets a clerk may have meant.

part of format

// Returns the open serials whose tickets are within one slip of what was typed, smallest first and
// each once. It skips and changes case as `read` does, and ignores serials that don't fit. Short
// text is also tried with its zeros put back, and against tickets with theirs left out.
pub fn Format.suggest(self, typed: Str, open: [Int]) -> List<Int> {
  spec counted = kept(@checker.alphabet.bytes, typed.bytes)

  claim every serial: Int {
    result.has(serial)
      == (open.has(serial)
        and 0 <= serial < @serial_count
        and (is_near(counted, @ticket_of(serial))
          or is_near(@with_zeros(counted), @ticket_of(serial))
          or (@is_short_text(counted) and @is_near_without_zeros(counted, @ticket_of(serial)))))
  }

  claim every at in 1..result.size { result[at - 1] < result[at] }
  claim never panics

  characters = @kept_characters(typed) else return []
  is_short = @is_short(characters.size)
  zeros_put_back = if is_short { @length - characters.size } else { 0 }
  full = List.filled(zeros_put_back, @checker.alphabet[0]) + characters
  var serials = open.filter(serial => {
    if not @fits(serial) { return false }
    ticket = @spell_ticket(serial)
    if is_within_a_slip(characters, ticket) { return true }
    is_short and (is_within_a_slip(full, ticket) or @may_be_short_for(characters, ticket))
  })

  serials.sort()
  serials.dedup()
  serials
}

// Returns the typed characters that count, or none as soon as they're too many for one slip.
fn Format.kept_characters(self, typed: [u8]) -> List<u8>? {
  spec counted = kept(@checker.alphabet.bytes, typed)

  claim (result is none) == (counted.size > @length + 1)
  claim if result is some(characters) { characters == counted }

  var characters = List<u8>()
  for at, byte in typed {
    invariant characters == kept(@checker.alphabet.bytes, typed[..at])
    invariant characters.size <= @length + 1

    match @meanings[byte] {
      :skipped => {}
      :foreign => characters.push(byte)
      :symbol(x) => characters.push(@checker.alphabet[x])
    }

    if characters.size > @length + 1 { return none }
  }

  characters
}

// Whether the characters are within one slip of the ticket without one or more of its leading
// zeros.
fn Format.may_be_short_for(self, characters: [u8], ticket: [u8]) -> Bool {
  claim result == @is_near_without_zeros(characters, ticket)

  for at in 0..ticket.size - min_typed {
    if ticket[at] != @checker.alphabet[0] { return false }

    // A wide ticket may have many zeros, and most of its ends are too long to be worth comparing.
    rest = ticket[at + 1..]
    if rest.size <= characters.size + 1 and is_within_a_slip(characters, rest) { return true }
  }

  false
}

// The definitions that the claims use.

// At least two of the ticket's characters have to remain.
spec fn Format.is_near_without_zeros(self, characters: [u8], ticket: [u8]) -> Bool {
  any count in 1..=ticket.size - 2 {
    (every byte in ticket[..count] { byte == @checker.alphabet[0] })
      and is_near(characters, ticket[count..])
  }
}

// Issues and checks tickets.
//
// A ticket is folded through the table from state 0: each character takes the state s to s·x, where
// x is the character's position in the alphabet. The ticket is valid if it ends in state 0.

import ./quasigroup { Table }
import ./search { NoTable, default_work_limit, find_table }

// The state after a byte that isn't in the alphabet. Nothing leads out of it, so the fold needs no
// test for such bytes.
const rejected: u8 = 255

// The next state, by byte and then by state. Every u8 is an index, so a lookup needs no bounds
// check. The byte comes first so that finding its row doesn't have to wait for the last lookup.
type Steps = [[u8; 256]; 256]

pub type Checker {
  pub readonly alphabet: Text,
  pub readonly table: Table,
  steps: Box<Steps>,
  closers: List<u8>,  // For each state, the character that takes it to 0.
}

// `at` counts bytes from 0.
pub type BadAlphabet =
  | empty
  | not_ascii(at: Size)
  | repeated(at: Size)
  | wrong_size(symbols: Size, table_size: Size)

BadAlphabet is Shown {
  fn text(self) -> Text {
    match self {
      :empty => "the alphabet is empty"
      :not_ascii(at) => "the alphabet's character at byte {at} isn't ASCII"
      :repeated(at) => "the alphabet's character at byte {at} repeats an earlier one"
      :wrong_size(symbols, table_size) =>
        "the alphabet has {symbols} symbols, but the table is for {table_size}"
    }
  }
}

// `at` is the first such byte, counted from 0.
pub data NotInAlphabet { at: Size }

NotInAlphabet is Shown {
  fn text(self) -> Text { "the character at byte {@at} isn't in the alphabet" }
}

// Finds a table for an alphabet of distinct ASCII characters, such as "0123456789". Their order
// matters. Make one Checker and keep it, since this may search.
pub fn Checker.new(alphabet: Str, work_limit: Size = default_work_limit) -> Checker
    fails BadAlphabet | NoTable {
  test_alphabet(alphabet)
  Checker.with_table(alphabet, find_table(alphabet.size, work_limit))
}

// Uses a table that you already have. The alphabet's characters stand for 0, 1, 2… in it.
pub fn Checker.with_table(alphabet: Str, take table: Table) -> Checker fails BadAlphabet {
  test_alphabet(alphabet)
  if alphabet.size != table.size() { fail :wrong_size(alphabet.size, table.size()) }

  var steps: Box<Steps> = Box.of([[rejected; 256]; 256])
  for x, character in alphabet.bytes {
    for state, row in table.rows { steps[character][state] = u8(row[x]) }
  }

  closers = table.rows.map(row => alphabet[row.find(0) else panic("every row has a 0")])
  Checker { alphabet, table, steps, closers }
}

// Whether a ticket ends in the right check character. It's false for an empty ticket, and for one
// with anything that isn't in the alphabet. It takes text or bytes.
pub fn Checker.is_valid(self, ticket: [u8]) -> Bool {
  claim never allocates

  @fold(ticket) == 0 and not ticket.is_empty()
}

// Returns the character that makes a valid ticket when it's added to the end of the number.
pub fn Checker.check_character(self, number: [u8]) -> Char fails NotInAlphabet {
  claim never allocates

  state = @fold(number)
  if state == rejected {
    at = number.find_where(byte => not @alphabet.bytes.has(byte))
    fail NotInAlphabet { at: at else panic("only a byte outside the alphabet is rejected") }
  }

  Char(@closers[state])
}

// Returns the number with its check character at the end.
pub fn Checker.issue(self, number: Str) -> Text fails NotInAlphabet {
  "{number}{@check_character(number)}"
}

fn Checker.fold(self, bytes: [u8]) -> u8 {
  var state = u8(0)
  for byte in bytes { state = @steps[byte][state] }
  state
}

fn test_alphabet(alphabet: [u8]) fails BadAlphabet {
  if alphabet.is_empty() { fail :empty }
  for at, character in alphabet {
    if character > 127 { fail :not_ascii(at) }
    if alphabet[..at].has(character) { fail :repeated(at) }
  }
}

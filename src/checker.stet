// Issues and checks tickets.
//
// A ticket is folded through the table from state 0: each character takes the state s to s·x, where
// x is the character's position in the alphabet. The ticket is valid if it ends in state 0.

import ./quasigroup { Table, is_totally_anti_symmetric }
import ./search { NoTable, default_work_limit, find_table }

// The state after a byte that isn't in the alphabet. Nothing leads out of it, so the fold needs no
// test for such bytes.
pub const rejected: u8 = 255

// The next state, by byte and then by state. Every u8 is an index, so a lookup needs no bounds
// check. The byte comes first so that finding its row doesn't have to wait for the last lookup.
type Steps = [[u8; 256]; 256]

pub type Checker {
  pub readonly alphabet: Text,
  pub readonly table: Table,
  steps: Box<Steps>,
  closers: List<u8>,  // For each state, the character that takes it to 0.
}
  claim is_alphabet(@alphabet.bytes) and @alphabet.size == @table.rows.size
  claim follows_table(@steps.value, @alphabet.bytes, @table.rows)
  claim @closers.size == @alphabet.size
  claim every state in 0..@closers.size { @steps[@closers[state]][state] == 0 }

// `at` counts bytes from 0.
pub type BadAlphabet =
  | empty
  | not_ascii(at: Size)
  | repeated(at: Size)
  | wrong_size(symbols: Size, table_size: Size)

BadAlphabet is Shown {
  fn text(self) -> Text {
    match self {
      :empty => "the alphabet is empty"
      :not_ascii(at) => "the alphabet's character at byte {at} isn't ASCII"
      :repeated(at) => "the alphabet's character at byte {at} repeats an earlier one"
      :wrong_size(symbols, table_size) =>
        "the alphabet has {symbols} symbols, but the table is for {table_size}"
    }
  }
}

// `at` is the first such byte, counted from 0.
pub data NotInAlphabet { at: Size }

NotInAlphabet is Shown {
  fn text(self) -> Text { "the character at byte {@at} isn't in the alphabet" }
}

// Finds a table for an alphabet of distinct ASCII characters, such as "0123456789". Their order
// matters. Make one Checker and keep it, since this may search.
pub fn Checker.new(alphabet: Str, work_limit: Size = default_work_limit) -> Checker
    fails BadAlphabet | NoTable {
  claim if succeeds {
    result.alphabet == alphabet and is_totally_anti_symmetric(result.table.rows)
  }

  claim if is_alphabet(alphabet.bytes) and alphabet.size % 4 != 2 { succeeds }

  test_alphabet(alphabet)
  Checker.with_table(alphabet, find_table(alphabet.size, work_limit))
}

// Uses a table that you already have. The alphabet's characters stand for 0, 1, 2… in it.
pub fn Checker.with_table(alphabet: Str, take table: Table) -> Checker fails BadAlphabet {
  claim succeeds == (is_alphabet(alphabet.bytes) and alphabet.size == (old table).size())
  claim if succeeds {
    result.alphabet == alphabet and result.table.rows == (old table).rows
  }

  test_alphabet(alphabet)
  if alphabet.size != table.size() { fail :wrong_size(alphabet.size, table.size()) }

  steps = steps_for(alphabet, table)
  closers = table.rows.map(row => alphabet[row.find(0) else panic("every row has a 0")])
  Checker { alphabet, table, steps, closers }
}

// Whether a ticket ends in the right check character. It's false for an empty ticket, and for one
// with anything that isn't in the alphabet. It takes text or bytes.
pub fn Checker.is_valid(self, ticket: [u8]) -> Bool {
  claim result == (ticket.size > 0 and @state_after(ticket) == 0)
  claim never allocates
  claim never panics

  @fold(ticket) == 0 and not ticket.is_empty()
}

// Returns the character that makes a valid ticket when it's added to the end of the number.
pub fn Checker.check_character(self, number: [u8]) -> Char fails NotInAlphabet {
  claim succeeds == (@state_after(number) != rejected)
  claim if succeeds {
    Int(result) <= 127 and @step(@state_after(number), u8(Int(result))) == 0
  }

  claim never allocates

  state = @fold(number)
  if state == rejected {
    at = number.find_where(byte => not @alphabet.bytes.has(byte))
    fail NotInAlphabet { at: at else panic("only a byte outside the alphabet is rejected") }
  }

  Char(@closers[state])
}

// Returns the number with its check character at the end.
pub fn Checker.issue(self, number: Str) -> Text fails NotInAlphabet {
  claim succeeds == every byte in number.bytes { @alphabet.bytes.has(byte) }
  claim if succeeds {
    @is_valid(result) and result.bytes[..result.size - 1] == number.bytes
  }

  "{number}{@check_character(number)}"
}

fn Checker.fold(self, bytes: [u8]) -> u8 {
  claim result == @state_after(bytes)

  var state = u8(0)
  for byte in bytes { state = @steps[byte][state] }
  state
}

fn steps_for(alphabet: [u8], table: Table) -> Box<Steps> {
  proved require alphabet.size == table.size()
  claim follows_table(result.value, alphabet, table.rows)

  var steps: Box<Steps> = Box.of([[rejected; 256]; 256])
  for byte in 0..256 {
    x = alphabet.find(u8(byte)) else continue
    steps[byte] = steps_for_symbol(x, table)
  }

  steps
}

fn steps_for_symbol(x: Size, table: Table) -> [u8; 256] {
  proved require x < table.size()
  claim every state in 0..256 {
    result[state] == if state < table.rows.size { table.rows[state][x] } else { rejected }
  }

  var next = [rejected; 256]
  for state, row in table.rows { next[state] = u8(row[x]) }
  next
}

fn test_alphabet(alphabet: [u8]) fails BadAlphabet {
  claim succeeds == is_alphabet(alphabet)

  if alphabet.is_empty() { fail :empty }
  for at, character in alphabet {
    if character > 127 { fail :not_ascii(at) }
    if alphabet[..at].has(character) { fail :repeated(at) }
  }
}

// The definitions that the claims use.

spec fn is_alphabet(characters: [u8]) -> Bool {
  characters.size > 0 and every x in 0..characters.size {
    characters[x] <= 127 and every y in 0..x { characters[x] != characters[y] }
  }
}

spec fn follows_table(steps: Steps, alphabet: [u8], rows: [List<Int>]) -> Bool {
  every byte in 0..256 {
    every state in 0..256 {
      steps[byte][state]
        == if state < rows.size and alphabet.find(u8(byte)) is some(x) {
          rows[state][x]
        } else {
          rejected
        }
    }
  }
}

pub spec fn Checker.state_after(self, bytes: [u8]) -> u8 {
  claim result < @alphabet.size or result == rejected
  claim (result != rejected) == every byte in bytes { @alphabet.bytes.has(byte) }

  last = bytes.last() else return 0
  @step(@state_after(bytes[..bytes.size - 1]), last)
}

pub spec fn Checker.step(self, state: u8, byte: u8) -> u8 { @steps[byte][state] }

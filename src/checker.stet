// Issues and checks tickets.

import ./backtrack { values_tried }
import ./lookup { lookups }
import ./method { Method, is_alphabet, rejected }
import ./pairs {
  Pairs, max_in_three_words, max_to_meet, min_in_three_words, min_to_meet, word_size,
}
import ./quasigroup { Table, is_totally_anti_symmetric, max_size }
import ./search { NoTable, default_work_limit, find_table }
import ./singles { Singles }

// Pairs is the faster way to fold, but its table grows with the square of the alphabet.
type Folder = pairs(Pairs) | singles(Singles)

pub type Checker {
  pub readonly alphabet: Text,
  pub readonly table: Table,
  folder: Folder,
  closers: List<u8>,  // For each state, the character that takes it to 0.
}
  claim Method { alphabet: @alphabet.bytes, rows: @table.rows }.is_sound()
  claim identical(@folder.method(), Method { alphabet: @alphabet.bytes, rows: @table.rows })
  claim (@folder is :pairs(_)) == (@alphabet.size <= pairs.max_symbols)
  claim @closers.size == @alphabet.size
  claim every state in 0..@closers.size { @folder.method().step(state, @closers[state]) == 0 }

// `at` counts bytes from 0.
pub type BadAlphabet =
  | empty
  | not_ascii(at: Size)
  | repeated(at: Size)
  | wrong_size(symbols: Size, table_size: Size)

BadAlphabet is Shown {
  fn text(self) -> Text {
    match self {
      :empty => "the alphabet is empty"
      :not_ascii(at) => "the alphabet's character at byte {at} isn't ASCII"
      :repeated(at) => "the alphabet's character at byte {at} repeats an earlier one"
      :wrong_size(symbols, table_size) =>
        "the alphabet has {symbols} symbols, but the table is for {table_size}"
    }
  }
}

// `at` is the first such byte, counted from 0.
pub data NotInAlphabet { at: Size }

NotInAlphabet is Shown {
  fn text(self) -> Text { "the character at byte {@at} isn't in the alphabet" }
}

// Finds a table for an alphabet of distinct ASCII characters, such as "0123456789". Their order
// matters. Make one Checker and keep it, since this may search.
pub fn Checker.new(alphabet: Str, work_limit: Size = default_work_limit) -> Checker
    fails BadAlphabet | NoTable {
  spec size = alphabet.size
  spec is_good = is_alphabet(alphabet.bytes)

  claim if succeeds {
    result.alphabet == alphabet and is_totally_anti_symmetric(result.table.rows)
  }

  // It uses the search's table as it is, and the tests pin those tables.
  claim if succeeds { result.table.rows == find_table(size, work_limit).rows }

  claim if is_good and size % 4 != 2 { succeeds }
  claim (fails BadAlphabet(_)) == not is_good
  claim if fails BadAlphabet(problem) { problem.is_in(alphabet) }
  claim (fails NoTable.impossible(size)) == (is_good and (size == 2 or size == 6))
  claim if fails and is_good and size != 2 and size != 6 {
    fails NoTable.out_of_effort(size, work_limit)
  }

  // It keeps to its work limit, and gives up only when that has no room for another try.
  claim terminates
  claim values_tried() * size <= work_limit
  claim if fails NoTable.out_of_effort(_, _) { (values_tried() + 1) * size > work_limit }

  test_alphabet(alphabet)
  Checker.with_table(alphabet, find_table(alphabet.size, work_limit))
}

// Uses a table that you already have. The alphabet's characters stand for 0, 1, 2… in it.
pub fn Checker.with_table(alphabet: Str, take table: Table) -> Checker fails BadAlphabet {
  claim succeeds == (is_alphabet(alphabet.bytes) and alphabet.size == (old table).size())
  claim if succeeds {
    result.alphabet == alphabet and result.table.rows == (old table).rows
  }

  claim if fails BadAlphabet(problem) {
    problem.is_in(alphabet)
      or (alphabet.size != (old table).size()
        and problem == BadAlphabet.wrong_size(alphabet.size, (old table).size()))
  }

  claim never panics

  test_alphabet(alphabet)
  if alphabet.size != table.size() { fail :wrong_size(alphabet.size, table.size()) }

  folder: Folder = if alphabet.size <= pairs.max_symbols {
    :pairs(Pairs(alphabet, table))
  } else {
    :singles(Singles(alphabet, table))
  }

  prove every row in table.rows { row.has(0) } by {
    pigeonhole_in_range(row, entry => entry, 0, row.size)
  }

  closers = table.rows.map(row => alphabet[row.find(0) else panic("every row has a 0")])
  Checker { alphabet, table, folder, closers }
}

// Whether a ticket ends in the right check character. It's false for an empty ticket, and for one
// with anything that isn't in the alphabet. It takes text or bytes.
pub fn Checker.is_valid(self, ticket: [u8]) -> Bool {
  claim result == (ticket.size > 0 and @state_after(ticket) == 0)
  claim never allocates
  claim never panics

  // A lookup is a read of the table of states, and there's at most one for each character.
  claim Pairs.next.calls.size + Singles.next.calls.size <= ticket.size

  // This counts every read, including those that turn a pair of bytes into a row of that table.
  // Its numbers are README.md's, written out so that they can't change along with the code's.
  claim lookups()
    == if @alphabet.size > 16 {
      ticket.size
    } else if 6 <= ticket.size <= 12 {
      12
    } else {
      ticket.size + ticket.size % 2
    }

  // The usual sizes need no loop. A valid ticket is known to end in state 0, so it can be folded
  // from both ends at once.
  if @folder is :pairs(steps) and min_to_meet <= ticket.size <= max_to_meet {
    return steps.ends_meet(ticket)
  }

  @fold(ticket) == 0 and not ticket.is_empty()
}

// Returns the character that makes a valid ticket when it's added to the end of the number.
pub fn Checker.check_character(self, number: [u8]) -> Char fails NotInAlphabet {
  claim succeeds == (@state_after(number) != rejected)
  claim if succeeds {
    Int(result) <= 127 and @step(@state_after(number), u8(Int(result))) == 0
  }

  claim if fails NotInAlphabet(problem) { @is_first_foreign(number, problem.at) }
  claim never allocates
  claim never panics

  // The last state is what's wanted, so this can't start from both ends as `is_valid` does. Going
  // only forward, it needs just one word's worth of bytes to do without a loop.
  state = if @folder is :pairs(steps) and min_in_three_words <= number.size <= max_in_three_words {
    steps.fold_three_words(number)
  } else {
    @fold(number)
  }

  if state == rejected {
    at = number.find_where(byte => not @alphabet.bytes.has(byte))
    fail NotInAlphabet { at: at else panic("only a byte outside the alphabet is rejected") }
  }

  Char(@closers[state])
}

// Returns the number with its check character at the end.
pub fn Checker.issue(self, number: Str) -> Text fails NotInAlphabet {
  claim succeeds == every byte in number.bytes { @alphabet.bytes.has(byte) }
  claim if succeeds {
    @is_valid(result) and result.bytes[..result.size - 1] == number.bytes
  }

  claim if succeeds { Char(result.bytes[number.size]) == @check_character(number) }
  claim if fails NotInAlphabet(problem) { @is_first_foreign(number, problem.at) }
  claim never panics

  last = Ascii(Int(@check_character(number)))
  if min_in_three_words <= number.size <= max_in_three_words {
    return join_three_words(number, last)
  }

  var ticket = ""
  ticket.reserve(number.size + 1)
  ticket.add(number)
  ticket.push(last)
  ticket
}

// Copies the number as three words that overlap, so that no branch depends on its length. It folds
// nothing, so it suits an alphabet of any size.
inline fn join_three_words(number: [u8], last: Ascii) -> Text {
  require min_in_three_words <= number.size <= max_in_three_words
  proved require every byte in number { byte <= 127 }
  claim result.bytes == number + [last]

  // Every size gets the same room, which is the three words and one more for the check character.
  var ticket = List.filled(max_in_three_words + word_size, Ascii(0))
  for start in [0, (number.size - word_size) / 2, number.size - word_size] {
    // The bytes are ASCII already. The mask only tells the compiler so, which saves testing them.
    for k in 0..word_size { ticket[start + k] = number[start + k] & 127 }
  }

  ticket[number.size] = last
  ticket.truncate(number.size + 1)
  Text.of(ticket)
}

fn Checker.fold(self, bytes: [u8]) -> u8 {
  claim result == @state_after(bytes)

  match @folder {
    :pairs(steps) => steps.fold(bytes)
    :singles(steps) => steps.fold(bytes)
  }
}

fn test_alphabet(alphabet: [u8]) fails BadAlphabet {
  claim succeeds == is_alphabet(alphabet)
  claim if succeeds { alphabet.size <= max_size }
  claim if fails BadAlphabet(problem) { problem.is_in(alphabet) }

  if alphabet.is_empty() { fail :empty }
  for at, character in alphabet {
    if character > 127 { fail :not_ascii(at) }
    if alphabet[..at].has(character) { fail :repeated(at) }
  }

  // There are only so many ASCII characters.
  proof pigeonhole_in_range(alphabet, character => Int(character), 0, max_size)
}

// The definitions that the claims use.

// Whether the alphabet really has this fault, at the place that it names.
spec fn BadAlphabet.is_in(self, alphabet: [u8]) -> Bool {
  match self {
    :empty => alphabet.is_empty()
    :not_ascii(at) => at < alphabet.size and alphabet[at] > 127
    :repeated(at) => at < alphabet.size and alphabet[..at].has(alphabet[at])
    :wrong_size(_, _) => false  // That depends on the table too.
  }
}

spec fn Folder.method(self) -> Method {
  match self {
    :pairs(steps) => steps.method
    :singles(steps) => steps.method
  }
}

spec fn Checker.method(self) -> Method { Method { alphabet: @alphabet.bytes, rows: @table.rows } }

pub spec fn Checker.state_after(self, bytes: [u8]) -> u8 {
  claim result < @alphabet.size or result == rejected
  claim (result != rejected) == every byte in bytes { @alphabet.bytes.has(byte) }

  u8(@method().state_after(bytes))
}

pub spec fn Checker.step(self, state: u8, byte: u8) -> u8 { u8(@method().step(state, byte)) }

pub spec fn Checker.is_first_foreign(self, number: [u8], at: Int) -> Bool {
  0 <= at < number.size
    and not @alphabet.bytes.has(number[at])
    and every earlier in 0..at { @alphabet.bytes.has(number[earlier]) }
}

// Folds a ticket two characters at a time, for an alphabet of up to 16 symbols.
//
// When tickets of different lengths are mixed, a loop spends most of its time on the processor's
// wrong guess of where it will end. So the usual lengths have no loop. They're read as pieces of a
// fixed size that overlap, and the table is told how many characters of each piece are new.

part proofs/pairs

import ./lookup { Lookup, lookups }
import ./method { Method, rejected }
import ./quasigroup { Table }

pub const max_symbols = 16

// The pieces that are read at once, in bytes.
const pair_size = 2
pub const word_size = 4

// The sizes that `ends_meet` takes. It always goes back over three pairs, so there have to be that
// many bytes. It goes forward over at most three more, which is all that a cursor can count.
const half_size = 3 * pair_size
pub const min_to_meet = half_size
pub const max_to_meet = 2 * half_size

// The sizes that three words can cover, from when they all coincide to when they lie end to end.
pub const min_in_three_words = word_size
pub const max_in_three_words = 3 * word_size

// The symbol for every byte that isn't in the alphabet.
const foreign = max_symbols
const symbols_with_foreign = max_symbols + 1

// The states after a foreign byte, going forward and backward. They differ so that they never meet.
// `spoiled` stands for the method's `rejected`, which is too large to fit in a cursor.
const spoiled = max_symbols
const dead_end = max_symbols + 1

// A cursor is 8 times a state, plus a mode. A mode from 0 to 6 is how many more characters to fold,
// and any after those are skipped. Mode 7 goes back over a pair, to the state that came before it.
const stride = 8
const backward = 7
const row_size = (dead_end + 1) * stride
type Cursor = u8 where it < row_size

// There's a row for each pair of symbols.
const row_count = symbols_with_foreign * symbols_with_foreign
type RowStart = u16 where it <= (row_count - 1) * row_size

const pair_count = 1 << 16
const cursor_count = row_count * row_size + stride

// The types make every index fit, so a lookup needs no bounds check.
pub type Pairs {
  row_starts: Lookup<RowStart, pair_count>,  // By a pair of bytes, with the first one low.
  cursors: Lookup<Cursor, cursor_count>,     // The next one, by row and then by cursor.
  pub readonly method: ProofOnly<Method>,
}
  claim @method.is_sound() and @method.alphabet.size <= max_symbols
  claim are_row_starts(@row_starts.all(), @method.alphabet, 256)
  claim are_rows(@cursors.all(), @method.rows, row_count)

pub fn Pairs.new(alphabet: [u8], table: Table) -> Pairs {
  spec method = Method { alphabet, rows: table.rows }

  proved require method.is_sound(), alphabet.size <= max_symbols
  claim identical(result.method, method)

  var row_starts = Box.of([row_start(foreign, foreign); pair_count])
  var cursors = Box.of([Cursor(0); cursor_count])
  fill_row_starts(edit row_starts[..], alphabet)
  fill_rows(edit cursors[..], table)
  Pairs { row_starts: Lookup(row_starts), cursors: Lookup(cursors), method: proof_only(method) }
}

// Whether the bytes fold to state 0. It goes back from there over the last six, and forward from
// the start over the others, so that neither half has to wait for the other's lookups.
pub inline fn Pairs.ends_meet(self, bytes: [u8]) -> Bool {
  require min_to_meet <= bytes.size <= max_to_meet
  claim result == (@method.state_after(bytes) == 0)

  last_word = bytes.load_le32(bytes.size - word_size)
  var back = @next(0, u16(last_word >> 16), backward)
  proof steps_back(self, bytes, bytes.size - pair_size, 0)
  proof steps_back(self, bytes, bytes.size - word_size, back)
  back = @next(back, u16.wrap(last_word), backward)
  proof steps_back(self, bytes, bytes.size - half_size, back)
  back = @next(back, bytes.load_le16(bytes.size - half_size), backward)

  front = @fold_word(0, bytes, 0, bytes.size - half_size)
  proof steps_forward(self, bytes, word_size, bytes.size - half_size, front, 0)
  @next(front, bytes.load_le16(word_size), 0) == back
}

// Returns the state after the bytes, which it reads as three words that overlap.
pub inline fn Pairs.fold_three_words(self, bytes: [u8]) -> u8 {
  require min_in_three_words <= bytes.size <= max_in_three_words
  claim result == @method.state_after(bytes)

  last = bytes.size - word_size
  middle = last / 2
  var cursor = @fold_word(0, bytes, 0, middle)
  cursor = @fold_word(cursor, bytes, middle, last - middle)
  state_of(@fold_word(cursor, bytes, last, word_size))
}

// The same, for any number of bytes.
pub fn Pairs.fold(self, bytes: [u8]) -> u8 {
  claim result == @method.state_after(bytes)
  claim lookups() == bytes.size + bytes.size % 2 and Pairs.next.calls.size == (bytes.size + 1) / 2

  var cursor: Cursor = 0, at: Size = 0
  while at + 2 <= bytes.size {
    // The cursor holds the state after the bytes so far, with none left to fold.
    invariant at <= bytes.size and cursor == @cursor_at(bytes, at, at)
    invariant at % 2 == 0 and lookups() == at and Pairs.next.calls.size == at / 2

    proof steps_forward(self, bytes, at, at + 2, cursor, 2)
    cursor = @next(cursor, bytes.load_le16(at), 2)
    at += 2
  }

  if at < bytes.size {
    proof next_folds(self, @method.state_after(bytes[..at]), cursor, bytes[at], 0, 1)
    cursor = @next(cursor, bytes[at], 1)
  }

  state_of(cursor)
}

// Moves over the four bytes at `at`, and folds the first `count` of them.
inline fn Pairs.fold_word(self, cursor: Cursor, bytes: [u8], at: Size, count: Int) -> Cursor {
  require at + word_size <= bytes.size, 0 <= count < backward
  proved require at + count <= bytes.size, cursor == @cursor_at(bytes, at, at)
  claim result == @cursor_at(bytes, at + word_size, at + count)

  word = bytes.load_le32(at)
  halfway = @next(cursor, u16.wrap(word), count)
  proof steps_forward(self, bytes, at, at + count, cursor, count)
  proof steps_forward(self, bytes, at + 2, at + count, halfway, 0)
  @next(halfway, u16(word >> 16), 0)
}

// Adds `more` to a cursor's mode, and moves it over a pair.
inline fn Pairs.next(self, cursor: Cursor, pair: u16, more: Int) -> Cursor {
  require 0 <= more < stride

  @cursors.get(Int(@row_starts.get(pair)) + more + cursor)
}

fn state_of(cursor: Cursor) -> u8 {
  if cursor < spoiled * stride { cursor / stride } else { rejected }
}

fn row_start(x: Int, y: Int) -> RowStart {
  require 0 <= x <= foreign, 0 <= y <= foreign

  u16((y * symbols_with_foreign + x) * row_size)
}

fn fill_row_starts(edit row_starts: [RowStart], alphabet: [u8]) {
  proved require row_starts.size == pair_count,
    method.is_alphabet(alphabet),
    alphabet.size <= max_symbols
  proved require every start in row_starts { start == row_start(foreign, foreign) }
  claim are_row_starts(row_starts, alphabet, 256)

  for second in 0..256 {
    invariant are_row_starts(row_starts, alphabet, second)
    invariant every pair in second * 256..pair_count {
      row_starts[pair] == row_start(foreign, foreign)
    }

    y = alphabet.find(u8(second)) else foreign
    if y != foreign {
      row_starts[second * 256..][..256].fill(row_start(foreign, y))
    }

    for x, first in alphabet { row_starts[second * 256 + first] = row_start(x, y) }
  }
}

fn fill_rows(edit cursors: [Cursor], table: Table) {
  proved require cursors.size >= row_count * row_size, table.size() <= max_symbols
  claim are_rows(cursors, table.rows, row_count)

  for row in 0..row_count {
    next = row_for(table, row % symbols_with_foreign, row / symbols_with_foreign)
    cursors[row * row_size..(row + 1) * row_size].copy_from(next)
  }
}

fn row_for(table: Table, x: Size, y: Size) -> [Cursor; row_size] {
  proved require table.size() <= max_symbols
  claim every cursor in 0..row_size { result[cursor] == entry(table.rows, x, y, cursor) }

  var row = [Cursor(dead_end * stride); row_size]
  for state in 0..spoiled + 1 {
    invariant every cursor in 0..row_size {
      row[cursor] == entry_so_far(table.rows, x, y, cursor, state)
    }

    after_one = product(table, state, x)
    after_two = product(table, after_one, y)
    at = state * stride
    row[at] = u8(at)
    row[at + 1] = u8(after_one * stride)
    for count in 2..backward { row[at + count] = u8(after_two * stride + count - 2) }
    if after_two != spoiled { row[after_two * stride + backward] = u8(at) }
  }

  row
}

fn product(table: Table, state: Size, x: Size) -> Size {
  claim result == times(table.rows, state, x)

  if state < table.size() and x < table.size() { table.rows[state][x] } else { spoiled }
}

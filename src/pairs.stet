// Folds a ticket two characters at a time, for an alphabet of up to 16 symbols.
//
// When tickets of different lengths are mixed, a loop spends most of its time on the processor's
// wrong guess of where it will end. So the usual lengths have no loop. They're read as pieces of a
// fixed size that overlap, and the table is told how many characters of each piece are new.

import ./method { is_table_for }
import ./quasigroup { Table }

pub const max_symbols = 16

// The symbol for every byte that isn't in the alphabet.
const foreign = max_symbols

// The states after a foreign byte, going forward and backward. They differ so that they never meet.
const rejected = max_symbols
const dead_end = max_symbols + 1

// A cursor is 8 times a state, plus a mode. A mode from 0 to 6 is how many more characters to fold,
// and any after those are skipped. Mode 7 goes back over a pair, to the state that came before it.
const stride = 8
const backward = 7
const row_size = (dead_end + 1) * stride
type Cursor = u8 where it < row_size

// There's a row for each pair of symbols.
const row_count = (foreign + 1) * (foreign + 1)
type RowStart = u16 where it <= (row_count - 1) * row_size

// The types make every index fit, so a lookup needs no bounds check.
pub type Pairs {
  row_starts: [RowStart; 1 << 16],                   // By a pair of bytes, with the first one low.
  cursors: [Cursor; row_count * row_size + stride],  // The next one, by row and then by cursor.
}

pub fn boxed(alphabet: [u8], table: Table) -> Box<Pairs> {
  proved require is_table_for(alphabet, table.rows), alphabet.size <= max_symbols

  var pairs = Box.of(Pairs {
    row_starts: [row_start(foreign, foreign); 1 << 16],
    cursors: [dead_end * stride; row_count * row_size + stride],
  })

  pairs.fill_row_starts(alphabet)
  for x in 0..=foreign {
    for y in 0..=foreign { pairs.fill_row(table, x, y) }
  }

  pairs
}

// Whether the bytes fold to state 0. It goes back from there over the last six, and forward from
// the start over the others, so that neither half has to wait for the other's lookups.
pub inline fn Pairs.ends_meet(self, bytes: [u8]) -> Bool {
  require 6 <= bytes.size <= 12

  last_word = bytes.load_le32(bytes.size - 4)
  var back = @next(0, u16(last_word >> 16), backward)
  back = @next(back, u16.wrap(last_word), backward)
  back = @next(back, bytes.load_le16(bytes.size - 6), backward)

  front = @fold_word(0, bytes.load_le32(0), bytes.size - 6)
  @next(front, bytes.load_le16(4), 0) == back
}

pub inline fn Pairs.fold_short(self, bytes: [u8]) -> u8 {
  require 4 <= bytes.size <= 12

  last = bytes.size - 4
  middle = last / 2
  var cursor = @fold_word(0, bytes.load_le32(0), middle)
  cursor = @fold_word(cursor, bytes.load_le32(middle), last - middle)
  state_of(@fold_word(cursor, bytes.load_le32(last), 4))
}

pub fn Pairs.fold(self, bytes: [u8]) -> u8 {
  var cursor: Cursor = 0, at: Size = 0
  while at + 2 <= bytes.size {
    cursor = @next(cursor, bytes.load_le16(at), 2)
    at += 2
  }

  if at < bytes.size { cursor = @next(cursor, bytes[at], 1) }
  state_of(cursor)
}

// Folds the first `count` of a word's four bytes.
inline fn Pairs.fold_word(self, cursor: Cursor, word: u32, count: Int) -> Cursor {
  require 0 <= count < backward

  @next(@next(cursor, u16.wrap(word), count), u16(word >> 16), 0)
}

// Adds `more` to a cursor's mode, and moves it over a pair.
inline fn Pairs.next(self, cursor: Cursor, pair: u16, more: Int) -> Cursor {
  require 0 <= more < stride

  @cursors[Int(@row_starts[pair]) + more + cursor]
}

fn state_of(cursor: Cursor) -> u8 {
  if cursor < rejected * stride { cursor / stride } else { method.rejected }
}

fn row_start(x: Int, y: Int) -> RowStart {
  require 0 <= x <= foreign, 0 <= y <= foreign

  u16((y * (foreign + 1) + x) * row_size)
}

fn Pairs.fill_row_starts(edit self, alphabet: [u8]) {
  require alphabet.size <= max_symbols

  for second in 0..256 {
    y = alphabet.find(u8(second)) else foreign
    if y != foreign {
      @row_starts[second * 256..][..256].fill(row_start(foreign, y))
    }

    for x, first in alphabet { @row_starts[second * 256 + first] = row_start(x, y) }
  }
}

fn Pairs.fill_row(edit self, table: Table, x: Int, y: Int) {
  for state in 0..=rejected {
    after_one = product(table, state, x)
    after_two = product(table, after_one, y)
    at = row_start(x, y) + state * stride
    @cursors[at] = u8(state * stride)
    @cursors[at + 1] = u8(after_one * stride)
    for count in 2..backward { @cursors[at + count] = u8(after_two * stride + count - 2) }
    if after_two != rejected {
      @cursors[row_start(x, y) + after_two * stride + backward] = u8(state * stride)
    }
  }
}

fn product(table: Table, state: Int, x: Int) -> Int {
  if state < table.size() and x < table.size() { table.rows[state][x] } else { rejected }
}

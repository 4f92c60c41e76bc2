// Folds a ticket two characters at a time, for an alphabet of up to 16 symbols.
//
// When tickets of different lengths are mixed, a loop spends most of its time on the processor's
// wrong guess of where it will end. So the usual lengths have no loop. They're read as pieces of a
// fixed size that overlap, and the table is told how many characters of each piece are new.

import hint
import ./method { is_table_for }
import ./quasigroup { Table }

pub const max_symbols = 16

// Here the states and symbols go from 0 to 15, and then come these two.
const foreign = 16
const rejected = 16

// A cursor is 8 times a state, plus how many more characters to fold. Any after those are skipped.
const stride = 8
const row_size = (rejected + 1) * stride
type Cursor = u8 where it < row_size

// There's a row for each pair of symbols.
const row_count = (foreign + 1) * (foreign + 1)
type RowStart = u16 where it <= (row_count - 1) * row_size

// The types make every index fit, so a lookup needs no bounds check.
pub type Pairs {
  row_starts: [RowStart; 1 << 16],                   // By a pair of bytes, with the first one low.
  cursors: [Cursor; row_count * row_size + stride],  // The next one, by row and then by cursor.
}

pub fn boxed(alphabet: [u8], table: Table) -> Box<Pairs> {
  proved require is_table_for(alphabet, table.rows), alphabet.size <= max_symbols

  var pairs = Box.of(Pairs {
    row_starts: [row_start(foreign, foreign); 1 << 16],
    cursors: [rejected * stride; row_count * row_size + stride],
  })

  pairs.fill_row_starts(alphabet)
  for x in 0..=foreign {
    for y in 0..=foreign { pairs.fill_row(table, x, y) }
  }

  pairs
}

// Returns the state after the bytes, or method.rejected.
pub inline fn Pairs.fold(self, bytes: [u8]) -> u8 {
  cursor = if 4 <= bytes.size <= 12 { @fold_three_words(bytes) } else { @fold_any(bytes) }
  if cursor < rejected * stride { cursor / stride } else { method.rejected }
}

inline fn Pairs.fold_three_words(self, bytes: [u8]) -> Cursor {
  require 4 <= bytes.size <= 12

  last = bytes.size - 4
  middle = last / 2
  var cursor = @fold_word(0, bytes.load_le32(0), middle)
  cursor = @fold_word(cursor, bytes.load_le32(middle), last - middle)
  @fold_word(cursor, bytes.load_le32(last), 4)
}

fn Pairs.fold_any(self, bytes: [u8]) -> Cursor {
  hint.no_inline()

  var cursor: Cursor = 0, at: Size = 0
  while at + 2 <= bytes.size {
    cursor = @next(cursor, bytes.load_le16(at), 2)
    at += 2
  }

  if at < bytes.size { @next(cursor, bytes[at], 1) } else { cursor }
}

// Folds the first `count` of a word's four bytes.
inline fn Pairs.fold_word(self, cursor: Cursor, word: u32, count: Int) -> Cursor {
  require 0 <= count < stride

  @next(@next(cursor, u16.wrap(word), count), u16(word >> 16), 0)
}

// Adds `more` to the characters that the cursor has still to fold, and moves it over a pair.
inline fn Pairs.next(self, cursor: Cursor, pair: u16, more: Int) -> Cursor {
  require 0 <= more < stride

  @cursors[Int(@row_starts[pair]) + more + cursor]
}

fn row_start(x: Int, y: Int) -> RowStart {
  require 0 <= x <= foreign, 0 <= y <= foreign

  u16((y * (foreign + 1) + x) * row_size)
}

fn Pairs.fill_row_starts(edit self, alphabet: [u8]) {
  require alphabet.size <= max_symbols

  for second in 0..256 {
    y = alphabet.find(u8(second)) else foreign
    if y != foreign {
      @row_starts[second * 256..][..256].fill(row_start(foreign, y))
    }

    for x, first in alphabet { @row_starts[second * 256 + first] = row_start(x, y) }
  }
}

fn Pairs.fill_row(edit self, table: Table, x: Int, y: Int) {
  for state in 0..=rejected {
    after_one = product(table, state, x)
    after_two = product(table, after_one, y)
    at = row_start(x, y) + state * stride
    @cursors[at] = u8(state * stride)
    @cursors[at + 1] = u8(after_one * stride)
    for count in 2..stride { @cursors[at + count] = u8(after_two * stride + count - 2) }
  }
}

fn product(table: Table, state: Int, x: Int) -> Int {
  if state < table.size() and x < table.size() { table.rows[state][x] } else { rejected }
}

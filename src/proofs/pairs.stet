// What the tables of Pairs hold, and why a lookup in them follows the method.

part of pairs

spec fn symbol_of(alphabet: [u8], byte: Int) -> Int {
  require 0 <= byte < 256

  alphabet.find(u8(byte)) else foreign
}

spec fn row_of(alphabet: [u8], first: Int, second: Int) -> Int {
  require 0 <= first < 256, 0 <= second < 256

  symbol_of(alphabet, second) * symbols_with_foreign + symbol_of(alphabet, first)
}

// The entries are right for each pair whose second byte is below `done`.
spec fn are_row_starts(row_starts: [RowStart], alphabet: [u8], done: Int) -> Bool {
  row_starts.size == pair_count and done <= 256 and every pair in 0..done * 256 {
    row_starts[pair] == row_of(alphabet, pair % 256, pair / 256) * row_size
  }
}

spec fn are_rows(cursors: [Cursor], rows: [List<Int>], done: Int) -> Bool {
  done * row_size <= cursors.size and every row in 0..done {
    every cursor in 0..row_size {
      cursors[row * row_size + cursor]
        == entry(rows, row % symbols_with_foreign, row / symbols_with_foreign, cursor)
    }
  }
}

spec fn times(rows: [List<Int>], state: Int, x: Int) -> Int {
  if 0 <= state < rows.size and 0 <= x < rows[state].size { rows[state][x] } else { spoiled }
}

// The last state below `done` that x and then y take to `later`.
spec fn state_before(rows: [List<Int>], x: Int, y: Int, later: Int, done: Int) -> Int {
  decreases done
  claim result == dead_end
    or (0 <= result < done and times(rows, times(rows, result, x), y) == later)
  claim if result == dead_end and later != spoiled and done <= dead_end {
    every state in 0..done { times(rows, times(rows, state, x), y) != later }
  }

  if done <= 0 or later == spoiled { return dead_end }
  if times(rows, times(rows, done - 1, x), y) == later { return done - 1 }
  state_before(rows, x, y, later, done - 1)
}

// Where the symbols x and y take a cursor.
spec fn entry(rows: [List<Int>], x: Int, y: Int, cursor: Int) -> Int {
  opaque

  entry_so_far(rows, x, y, cursor, spoiled + 1)
}

// The same, when only the states below `done` have been filled in.
spec fn entry_so_far(rows: [List<Int>], x: Int, y: Int, cursor: Int, done: Int) -> Int {
  state = cursor / stride
  mode = cursor % stride
  if mode == backward { return state_before(rows, x, y, state, done) * stride }
  if state >= done { return dead_end * stride }
  if mode == 0 { return cursor }
  if mode == 1 { return times(rows, state, x) * stride }
  times(rows, times(rows, state, x), y) * stride + mode - 2
}

spec fn cursor_for(state: Int) -> Int { min(state, spoiled) * stride }

// The cursor of a fold that has reached `at`, and skips the bytes from `end` on.
spec fn Pairs.cursor_at(self, bytes: [u8], at: Int, end: Int) -> Int {
  require 0 <= at, 0 <= end <= bytes.size

  cursor_for(@method.state_after(bytes[..min(at, end)])) + max(end - at, 0)
}

// A fold that goes back has reached `at`: its cursor is the state that the bytes before `at` have
// to lead to, if all of them are to end in 0.
spec fn Pairs.is_back_at(self, bytes: [u8], at: Int, cursor: Int) -> Bool {
  require 0 <= at <= bytes.size

  cursor % stride == 0
    and cursor != spoiled * stride
    and (cursor == @cursor_at(bytes, at, at)) == (@method.state_after(bytes) == 0)
}

proof fn next_is_entry(pairs: Pairs, cursor: Cursor, first: u8, second: u8, more: Int) {
  require 0 <= more < stride, cursor + more < row_size
  claim pairs.next(cursor, u16(first + 256 * second), more) == entry(
    pairs.method.rows,
    symbol_of(pairs.method.alphabet, first),
    symbol_of(pairs.method.alphabet, second),
    cursor + more,
  )

  spec row = row_of(pairs.method.alphabet, first, second)
  prove row % symbols_with_foreign == symbol_of(pairs.method.alphabet, first)
    and row / symbols_with_foreign == symbol_of(pairs.method.alphabet, second)
}

proof fn next_folds(pairs: Pairs, state: Int, cursor: Cursor, first: u8, second: u8, more: Int) {
  spec count = cursor + more - cursor_for(state)
  spec after_one = pairs.method.step(state, first)

  require state >= 0, 0 <= more < stride, 0 <= count < backward

  claim pairs.next(cursor, u16(first + 256 * second), more)
    == if count == 0 {
      cursor_for(state)
    } else if count == 1 {
      cursor_for(after_one)
    } else {
      cursor_for(pairs.method.step(after_one, second)) + count - 2
    }

  next_is_entry(pairs, cursor, first, second, more)
}

proof fn one_more_byte(method: Method, bytes: [u8], at: Int) {
  require method.is_sound(), 0 <= at < bytes.size
  claim method.state_after(bytes[..at + 1])
    == method.step(method.state_after(bytes[..at]), bytes[at])
}

proof fn steps_forward(pairs: Pairs, bytes: [u8], at: Int, end: Int, cursor: Cursor, more: Int) {
  require 0 <= at, at + 2 <= bytes.size, 0 <= end <= bytes.size, end - at < backward
  require 0 <= more < stride, cursor + more == pairs.cursor_at(bytes, at, end)
  claim pairs.next(cursor, bytes.load_le16(at), more) == pairs.cursor_at(bytes, at + 2, end)

  next_folds(
    pairs,
    pairs.method.state_after(bytes[..min(at, end)]),
    cursor,
    bytes[at],
    bytes[at + 1],
    more,
  )
}

// No column of the table repeats an entry, so a pair leads to a state from just one other.
proof fn steps_back(pairs: Pairs, bytes: [u8], at: Int, cursor: Cursor) {
  require 0 <= at, at + 2 <= bytes.size, pairs.is_back_at(bytes, at + 2, cursor)
  claim pairs.is_back_at(bytes, at, pairs.next(cursor, bytes.load_le16(at), backward))

  spec x = symbol_of(pairs.method.alphabet, bytes[at])
  spec y = symbol_of(pairs.method.alphabet, bytes[at + 1])
  next_is_entry(pairs, cursor, bytes[at], bytes[at + 1], backward)

  // Going back over the pair finds the state that it was folded from.
  prove pairs.next(cursor, bytes.load_le16(at), backward)
    == state_before(pairs.method.rows, x, y, cursor / stride, spoiled + 1) * stride
  one_more_byte(pairs.method, bytes, at)
}

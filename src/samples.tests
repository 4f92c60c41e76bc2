// The alphabets and tables that several modules' tests use.

import ./checker { Checker }
import ./quasigroup { Table }

pub const digits = "0123456789"
pub const hex = "0123456789ABCDEF"

pub fn all_ascii() -> Text {
  List.filled_by(128, code => u8(code)).into_text() else panic("ASCII is UTF-8")
}

// The table that's usually published for Damm's method.
pub const published_rows: List<List<Int>> = [
  [0, 3, 1, 7, 5, 9, 8, 6, 4, 2],
  [7, 0, 9, 2, 1, 5, 4, 8, 6, 3],
  [4, 2, 0, 6, 8, 7, 1, 3, 5, 9],
  [1, 7, 5, 0, 9, 8, 3, 4, 2, 6],
  [6, 1, 2, 3, 0, 4, 5, 9, 7, 8],
  [3, 6, 7, 4, 2, 0, 9, 5, 8, 1],
  [5, 8, 6, 9, 7, 2, 0, 1, 3, 4],
  [8, 9, 4, 5, 3, 6, 2, 0, 1, 7],
  [9, 4, 3, 8, 6, 1, 7, 2, 0, 5],
  [2, 5, 8, 1, 4, 3, 6, 7, 9, 0],
]

pub fn published() -> Checker {
  Checker.with_table(digits, Table.from_weak_rows(published_rows))
}

// A checker for three symbols in whose table 0·0 isn't 0, so that a leading zero changes the state.
pub fn where_zeros_matter(alphabet: Str) -> Checker {
  Checker.with_table(alphabet, Table.from_rows([[1, 2, 0], [0, 1, 2], [2, 0, 1]]))
}

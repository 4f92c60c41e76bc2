// The alphabets, tables, formats and tickets that several files of tests use.

import ./checker { Checker }
import ./format { Format }
import ./quasigroup { Table }

pub const digits = "0123456789"
pub const hex = "0123456789ABCDEF"

pub fn all_ascii() -> Text {
  List.filled_by(128, code => u8(code)).into_text() else panic("ASCII is UTF-8")
}

// The table that's usually published for Damm's method.
pub const published_rows: List<List<Int>> = [
  [0, 3, 1, 7, 5, 9, 8, 6, 4, 2],
  [7, 0, 9, 2, 1, 5, 4, 8, 6, 3],
  [4, 2, 0, 6, 8, 7, 1, 3, 5, 9],
  [1, 7, 5, 0, 9, 8, 3, 4, 2, 6],
  [6, 1, 2, 3, 0, 4, 5, 9, 7, 8],
  [3, 6, 7, 4, 2, 0, 9, 5, 8, 1],
  [5, 8, 6, 9, 7, 2, 0, 1, 3, 4],
  [8, 9, 4, 5, 3, 6, 2, 0, 1, 7],
  [9, 4, 3, 8, 6, 1, 7, 2, 0, 5],
  [2, 5, 8, 1, 4, 3, 6, 7, 9, 0],
]

pub fn published() -> Checker {
  Checker.with_table(digits, Table.from_weak_rows(published_rows))
}

// A checker for three symbols in whose table 0·0 isn't 0, so that a leading zero changes the state.
pub fn where_zeros_matter(alphabet: Str) -> Checker {
  Checker.with_table(alphabet, Table.from_rows([[1, 2, 0], [0, 1, 2], [2, 0, 1]]))
}

pub fn format_of(alphabet: Str, layout: Str) -> Format { Format(Checker(alphabet), layout) }

pub fn desk() -> Format { format_of(digits, "###-###") }

// A test that calls this runs once with each of these formats.
pub fn any_format() -> Format {
  match each(0..8) {
    0 => desk()
    1 => format_of(digits, "####-####-####-####")
    2 => format_of(hex, "- ## ### ")
    3 => format_of("abAB-\tc", "## ##")
    4 => format_of("x", "#-##")
    5 => format_of(all_ascii(), "########")
    6 => Format(where_zeros_matter("a#Z"), "##")
    else => Format(published(), "## ##")
  }
}

// Returns a serial that has a generated number of places, so that its ticket often has leading
// zeros.
pub fn small_serial(format: Format, number: Int, places: u8) -> Int {
  number.floor_mod(format.checker.alphabet.size.pow(Int(places) % format.length))
}

// Returns the printed ticket without the layout's spaces and dashes.
pub fn bare_ticket(format: Format, serial: Int) -> Text {
  var bare = ""
  for at, byte in format.print(serial).bytes {
    if format.layout[at] == '#' { bare.push(Ascii(byte)) }
  }

  bare
}

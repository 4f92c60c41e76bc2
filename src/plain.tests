// Slow and obvious versions, written from the definitions, that the tests compare the package with.
// They call none of its code.

// The table that's usually published for Damm's method.
pub const published_rows: List<List<Int>> = [
  [0, 3, 1, 7, 5, 9, 8, 6, 4, 2],
  [7, 0, 9, 2, 1, 5, 4, 8, 6, 3],
  [4, 2, 0, 6, 8, 7, 1, 3, 5, 9],
  [1, 7, 5, 0, 9, 8, 3, 4, 2, 6],
  [6, 1, 2, 3, 0, 4, 5, 9, 7, 8],
  [3, 6, 7, 4, 2, 0, 9, 5, 8, 1],
  [5, 8, 6, 9, 7, 2, 0, 1, 3, 4],
  [8, 9, 4, 5, 3, 6, 2, 0, 1, 7],
  [9, 4, 3, 8, 6, 1, 7, 2, 0, 5],
  [2, 5, 8, 1, 4, 3, 6, 7, 9, 0],
]

pub fn is_weakly_anti_symmetric(rows: [List<Int>]) -> Bool {
  symbols = List.filled_by(rows.size, symbol => Int(symbol))
  rows.size > 0
    and rows.all(row => row.sorted() == symbols)
    and symbols.all(y => rows.map(row => row[y]).sorted() == symbols)
    and rows.all(row => symbols.all(x => symbols.all(y => {
      x == y or rows[row[x]][y] != rows[row[y]][x]
    })))
}

pub fn is_totally_anti_symmetric(rows: [List<Int>]) -> Bool {
  symbols = List.filled_by(rows.size, symbol => Int(symbol))
  is_weakly_anti_symmetric(rows)
    and symbols.all(x => symbols.all(y => x == y or rows[x][y] != rows[y][x]))
}

pub fn is_valid(alphabet: [u8], rows: [List<Int>], ticket: [u8]) -> Bool {
  var state = 0
  for character in ticket {
    x = alphabet.find(character) else return false
    state = rows[state][x]
  }

  ticket.size > 0 and state == 0
}

// Returns the character that makes the number a valid ticket, if there is one.
pub fn check_character(alphabet: [u8], rows: [List<Int>], number: [u8]) -> u8? {
  alphabet[try alphabet.find_where(last => is_valid(alphabet, rows, concat([number, [last]])))]
}

// Tables for Damm's method, and the exhaustive test that each one has to pass.
//
// Write x·y for the entry in row x and column y. A table is a quasigroup if no row or column
// repeats an entry. It's weakly totally anti-symmetric if (c·x)·y and (c·y)·x differ whenever x and
// y do, and totally anti-symmetric if x·y and y·x then differ too.

// An alphabet is made of ASCII characters, so no larger table could be used.
pub const max_size = 128

pub type SymbolCount = Int where 1 <= it <= max_size
pub type Symbol = u8 where it < max_size

pub type Table { pub readonly rows: List<List<Int>> }
  claim is_weakly_anti_symmetric(@rows)

// Why a table was refused. Rows and columns are counted from 0.
pub type Flaw =
  | bad_size(Size)
  | not_square(row: Size)
  | out_of_range(row: Size, column: Size)
  | repeat_in_row(row: Size)
  | repeat_in_column(column: Size)
  | misses_swap(c: Size, x: Size, y: Size)
  | commutes(x: Size, y: Size)

Flaw is Shown {
  fn text(self) -> Text {
    match self {
      :bad_size(size) => "a table has from 1 to {max_size} rows, and this one has {size}"
      :not_square(row) => "row {row} doesn't have as many entries as the table has rows"
      :out_of_range(row, column) => "the entry in row {row}, column {column} isn't a row's number"
      :repeat_in_row(row) => "row {row} repeats an entry"
      :repeat_in_column(column) => "column {column} repeats an entry"
      :misses_swap(c, x, y) => "from row {c}, the table misses a swap of {x} and {y}"
      :commutes(x, y) => "{x} and {y} commute, so the table is only weakly totally anti-symmetric"
    }
  }
}

// Accepts the rows if they're a totally anti-symmetric quasigroup on the numbers from 0.
pub fn Table.from_rows(rows: [List<Int>]) -> Table fails Flaw {
  claim succeeds == is_totally_anti_symmetric(rows)
  claim if succeeds { result.rows == rows }
  claim if fails Flaw(flaw) { flaw.is_in(rows) }
  claim never panics

  accepted = Table.from_weak_rows(rows)
  for x in 0..rows.size {
    for y in 0..x {
      if rows[x][y] == rows[y][x] { fail :commutes(x, y) }
    }
  }

  accepted
}

// Like from_rows, but lets x·y equal y·x, as the usual published table for ten digits does. Such a
// table catches the same slips.
pub fn Table.from_weak_rows(rows: [List<Int>]) -> Table fails Flaw {
  claim succeeds == is_weakly_anti_symmetric(rows)
  claim if succeeds { result.rows == rows }
  claim if fails Flaw(flaw) { flaw.is_in(rows) }
  claim never panics

  test_shape(rows)
  test_repeats(rows)
  test_swaps(rows)
  Table { rows }
}

// The number of symbols that the table is for.
pub fn Table.size(self) -> Size { @rows.size }

fn test_shape(rows: [List<Int>]) fails Flaw {
  claim succeeds == is_square(rows)
  claim if fails Flaw(flaw) { flaw.is_in(rows) }

  if not 1 <= rows.size <= max_size { fail :bad_size(rows.size) }
  for x in 0..rows.size {
    if rows[x].size != rows.size { fail :not_square(x) }
    for y in 0..rows.size {
      if not 0 <= rows[x][y] < rows.size { fail :out_of_range(x, y) }
    }
  }
}

fn test_repeats(rows: [List<Int>]) fails Flaw {
  proved require is_square(rows)
  claim succeeds == has_no_repeats(rows)
  claim if fails Flaw(flaw) { flaw.is_in(rows) }

  for line in 0..rows.size {
    for x in 0..rows.size {
      for y in 0..x {
        if rows[line][x] == rows[line][y] { fail :repeat_in_row(line) }
        if rows[x][line] == rows[y][line] { fail :repeat_in_column(line) }
      }
    }
  }
}

fn test_swaps(rows: [List<Int>]) fails Flaw {
  proved require is_square(rows)
  claim succeeds == catches_swaps(rows)
  claim if fails Flaw(flaw) { flaw.is_in(rows) }

  for c in 0..rows.size {
    for x in 0..rows.size {
      for y in 0..x {
        if rows[rows[c][x]][y] == rows[rows[c][y]][x] { fail :misses_swap(c, x, y) }
      }
    }
  }
}

// The definitions that the claims use.

pub spec fn is_totally_anti_symmetric(rows: [List<Int>]) -> Bool {
  is_weakly_anti_symmetric(rows) and every x in 0..rows.size {
    every y in 0..x { rows[x][y] != rows[y][x] }
  }
}

pub spec fn is_weakly_anti_symmetric(rows: [List<Int>]) -> Bool {
  is_square(rows) and has_no_repeats(rows) and catches_swaps(rows)
}

spec fn is_square(rows: [List<Int>]) -> Bool {
  1 <= rows.size <= max_size and every x in 0..rows.size {
    rows[x].size == rows.size and every y in 0..rows.size { 0 <= rows[x][y] < rows.size }
  }
}

spec fn has_no_repeats(rows: [List<Int>]) -> Bool {
  every line in 0..rows.size {
    every x in 0..rows.size {
      every y in 0..x {
        rows[line][x] != rows[line][y] and rows[x][line] != rows[y][line]
      }
    }
  }
}

spec fn catches_swaps(rows: [List<Int>]) -> Bool {
  every c in 0..rows.size {
    every x in 0..rows.size {
      every y in 0..x { rows[rows[c][x]][y] != rows[rows[c][y]][x] }
    }
  }
}

// Whether the rows really have this flaw, at the place that it names.
spec fn Flaw.is_in(self, rows: [List<Int>]) -> Bool {
  size = rows.size
  match self {
    :bad_size(reported) => reported == size and not 1 <= size <= max_size
    :not_square(row) => row < size and rows[row].size != size
    :out_of_range(row, column) =>
      row < size and column < rows[row].size and not 0 <= rows[row][column] < size
    :repeat_in_row(row) => is_square(rows) and row < size and not every x in 0..size {
      every y in 0..x { rows[row][x] != rows[row][y] }
    }
    :repeat_in_column(column) => is_square(rows) and column < size and not every x in 0..size {
      every y in 0..x { rows[x][column] != rows[y][column] }
    }
    :misses_swap(c, x, y) =>
      is_square(rows) and c < size and y < x < size and rows[rows[c][x]][y] == rows[rows[c][y]][x]

    // This flaw's message says that the table is still weakly totally anti-symmetric.
    :commutes(x, y) => is_weakly_anti_symmetric(rows) and y < x < size and rows[x][y] == rows[y][x]
  }
}

// Searches for a table one cell at a time, and backs up as soon as a cell rules the table out.
//
// Row 0 is always 0, 1, 2…, which loses nothing, since any table's columns can be put in that
// order. Then x·y is (0·x)·y, so a table that misses no swap is totally anti-symmetric.
//
// Tickets that are already printed depend on the order in which cells and values are tried.

import ./quasigroup { Symbol, SymbolCount, max_size }

// What the search assumes about the table.
// - rotation: renaming each symbol to the next, in the cycle 1, 2… size - 1, 1, leaves the table as
//   it was. Row 1 then settles all the others, which is what brings ten symbols within reach.
// - nothing: every table is tried, so finding none shows that there is none.
pub type Assumption = rotation | nothing

pub type Outcome = found(List<List<Int>>) | exhausted | out_of_work

// Takes `size` steps from work_left for each value that it tries in a cell, which is about how many
// other cells it then looks at.
pub fn run(size: SymbolCount, assumption: Assumption, edit work_left: Size) -> Outcome {
  require size >= 2
  claim terminates
  claim values_tried() * size == old work_left - work_left
  claim if result is :out_of_work { work_left < size }

  (free_rows, copies) = match assumption {
    :rotation => (1, size - 1)
    :nothing => (size - 1, 1)
  }

  var grid = Grid.new(size)
  for y in 0..size { grid.put(Entry { row: 0, column: u8(y), value: u8(y) }) }

  var chosen = List<Entry>(), row: Size = 1, column: Symbol = 0, value: Size = 0
  while row <= free_rows {
    // A pass uses up some work, or else backs up, or else goes on to the cell's next value.
    decreases (work_left, chosen.size, max_size - value)

    if value >= size {
      last = chosen.pop() else return :exhausted
      grid.erase_copies(last, copies)
      (row, column, value) = (last.row, last.column, last.value + 1)
      continue
    }

    entry = Entry { row: u8(row), column, value: u8(value) }
    value += 1
    if not grid.has_room_for(entry) { continue }
    if work_left < size { return :out_of_work }
    work_left -= size

    if grid.try_copies(entry, copies) {
      chosen.push(entry)
      (row, column, value) = if column + 1 < size { (row, column + 1, 0) } else { (row + 1, 0, 0) }
    }
  }

  :found(grid.rows())
}

// How many times a call has tried a value in a cell, which is what the work limit counts.
pub spec fn values_tried() -> Int { Grid.try_copies.calls.size }

// Says that row·column is value.
data Entry { row: Symbol, column: Symbol, value: Symbol }

fn Entry.rotated(self, size: SymbolCount) -> Entry {
  Entry { row: rotate(@row, size), column: rotate(@column, size), value: rotate(@value, size) }
}

fn rotate(symbol: Symbol, size: SymbolCount) -> Symbol {
  if symbol == 0 { 0 } else if symbol + 1 < size { symbol + 1 } else { 1 }
}

type Square = [[Symbol?; max_size]; max_size]

// A partly filled table, in which any two parts of an entry lead straight to the third.
type Grid {
  size: SymbolCount,
  value_at: Square,   // By row and column.
  column_of: Square,  // By row and value.
  row_of: Square,     // By column and value.
}

fn Grid.new(size: SymbolCount) -> Grid {
  blank: Square = [[none; max_size]; max_size]
  Grid { size, value_at: blank, column_of: blank, row_of: blank }
}

fn Grid.has_room_for(self, entry: Entry) -> Bool {
  @column_of[entry.row][entry.value] is none and @row_of[entry.column][entry.value] is none
}

fn Grid.put(edit self, entry: Entry) {
  @value_at[entry.row][entry.column] = entry.value
  @column_of[entry.row][entry.value] = entry.column
  @row_of[entry.column][entry.value] = entry.row
}

// Puts in an entry and its rotations, `copies` in all. If that rules the table out, it returns
// false and leaves the grid as it was.
fn Grid.try_copies(edit self, first: Entry, copies: Int) -> Bool {
  var entry = first, placed = 0
  while placed < copies and @has_room_for(entry) {
    @put(entry)
    entry = entry.rotated(@size)
    placed += 1
  }

  // A missed swap that involves a copy has a rotation that involves the first entry.
  if placed == copies and not @misses_swap_through(first) { return true }
  @erase_copies(first, placed)
  false
}

fn Grid.erase_copies(edit self, first: Entry, copies: Int) {
  var entry = first
  for _ in 0..copies {
    @value_at[entry.row][entry.column] = none
    @column_of[entry.row][entry.value] = none
    @row_of[entry.column][entry.value] = none
    entry = entry.rotated(@size)
  }
}

// Whether the filled cells make some (c·x)·y equal (c·y)·x, with this entry as one of the four.
fn Grid.misses_swap_through(self, entry: Entry) -> Bool {
  for other in 0..u8(@size) {
    if other == entry.column { continue }

    // The entry may be the first of two lookups, or the second.
    if @misses_swap(entry.row, entry.column, other) { return true }
    if @row_of[other][entry.row] is some(c) and @misses_swap(c, entry.column, other) { return true }
  }

  false
}

fn Grid.misses_swap(self, c: Symbol, x: Symbol, y: Symbol) -> Bool {
  @after_two(c, x, y) is some(value) and @after_two(c, y, x) == value
}

// Returns (c·x)·y, if both of its cells are filled.
fn Grid.after_two(self, c: Symbol, x: Symbol, y: Symbol) -> Symbol? {
  @value_at[try @value_at[c][x]][y]
}

fn Grid.rows(self) -> List<List<Int>> {
  List.filled_by(@size, x => List.filled_by(@size, y => {
    Int(@value_at[x][y] else panic("a finished table has no empty cell"))
  }))
}

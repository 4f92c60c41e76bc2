import ./plain

const plenty = 1_000_000_000

fn run_within(size: Size, assumption: Assumption, work_limit: Size) -> Outcome {
  var work_left = work_limit
  run(size, assumption, edit work_left)
}

test "with nothing assumed, it finds a table for each small size that has one" {
  size = each(3, 4, 5, 7)
  expect run_within(size, :nothing, plenty) is :found(rows)
    and rows.size == size
    and plain.is_totally_anti_symmetric(rows)
}

test "trying every table of two or six symbols finds none" {
  set_time_limit(120s)
  expect run_within(each(2, 6), :nothing, plenty) is :exhausted
}

test "assuming a rotation finds a table for ten symbols" {
  expect run_within(10, :rotation, plenty) is :found(rows)
    and rows.size == 10
    and plain.is_totally_anti_symmetric(rows)
}

test "a search ends the same way with just enough work, and runs out with a step less" {
  (size, assumption) =
    each((10, Assumption.rotation), (6, Assumption.rotation), (5, Assumption.nothing))
  var work_left: Size = plenty
  outcome = run(size, assumption, edit work_left)
  needed = plenty - work_left
  expect run_within(size, assumption, needed) == outcome
  expect run_within(size, assumption, needed - 1) is :out_of_work
}

test "the largest size stops at its limit" {
  expect run_within(max_size, each(Assumption.all), each(0, 100_000)) is :out_of_work
}

// Pruning too much could hide a table, and pruning too little would show only as a slow search.
test "a value is pruned exactly when the filled cells miss a swap" (tries: List<(u8, u8, u8)>) {
  var grid = Grid.new(4), model = Map<(Int, Int), Int>()
  for (row, column, value) in tries {
    entry = Entry { row: row % 4, column: column % 4, value: value % 4 }
    if model.has((entry.row, entry.column)) { continue }

    model[(entry.row, entry.column)] = entry.value
    is_allowed = could_be_part_of_a_table(model, 4)
    expect grid.try_copies(entry, 1) == is_allowed
    if not is_allowed { _ = model.swap_remove((entry.row, entry.column)) }
  }
}

fn could_be_part_of_a_table(cells: Map<(Int, Int), Int>, size: Size) -> Bool {
  for (c, x), cx in cells {
    for y in 0..size {
      if y != c and cells.get((y, x)) == cx { return false }
      cy = cells.get((c, y)) else continue
      if y == x { continue }
      if cy == cx or (cells.has((cx, y)) and cells.get((cx, y)) == cells.get((cy, x))) {
        return false
      }
    }
  }

  true
}

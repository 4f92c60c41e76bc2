// Finds a table: by formula where there is one, and otherwise by backtracking.

import ./algebra
import ./backtrack { Assumption, values_tried }
import ./quasigroup { SymbolCount, Table, is_totally_anti_symmetric }

// This many steps take about two seconds. Ten symbols need 50,000, and fourteen need 9 million.
pub const default_work_limit = 100_000_000

// - impossible: no table of this size exists, so no amount of work would find one.
// - out_of_effort: one exists, but the search reached its limit first.
pub type NoTable = impossible(size: Size) | out_of_effort(size: Size, work_limit: Size)

NoTable is Shown {
  fn text(self) -> Text {
    match self {
      :impossible(size) => "no table exists for {size} symbols, so add or remove one"
      :out_of_effort(size, work_limit) =>
        "a table exists for {size} symbols, but none was found within a work_limit of {work_limit}"
    }
  }
}

pub fn find_table(size: SymbolCount, work_limit: Size) -> Table fails NoTable {
  claim if succeeds {
    result.size() == size and is_totally_anti_symmetric(result.rows)
  }

  claim (fails NoTable.impossible(size)) == (size == 2 or size == 6)
  claim if fails and size != 2 and size != 6 { fails NoTable.out_of_effort(size, work_limit) }
  claim if size % 4 != 2 { succeeds }
  claim terminates
  claim values_tried() * size <= work_limit
  claim if fails NoTable.out_of_effort(_, _) { (values_tried() + 1) * size > work_limit }

  // Damm proved that every other size has a table. The tests confirm these two by trying them all.
  if size is 2 | 6 { fail :impossible(size) }

  rows = algebra.candidate(size) else { backtrack_for(size, work_limit) }
  Table.from_rows(rows) catch flaw { panic("the search made a bad table: {flaw}") }
}

// Ten symbols are the usual alphabet, so their search is run once, as the program is built.
const for_ten = search_for_ten()

data Found { rows: List<List<Int>>, work_needed: Size }

fn search_for_ten() -> Found {
  var work_left: Size = default_work_limit
  :found(rows) = backtrack.run(10, :rotation, edit work_left) else panic("ten symbols have a table")
  Found { rows, work_needed: default_work_limit - work_left }
}

fn backtrack_for(size: SymbolCount, work_limit: Size) -> List<List<Int>> fails NoTable {
  require size >= 2
  claim values_tried() * size <= work_limit
  claim if fails {
    fails NoTable.out_of_effort(size, work_limit) and (values_tried() + 1) * size > work_limit
  }

  if size == 10 and work_limit >= for_ten.work_needed { return for_ten.rows }

  var work_left = work_limit
  for assumption in [Assumption.rotation, :nothing] {
    match backtrack.run(size, assumption, edit work_left) {
      :found(rows) => return rows
      :out_of_work => fail :out_of_effort(size, work_limit)
      :exhausted => {}
    }
  }

  panic("the search missed every table of a size that has one")
}

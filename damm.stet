// Check characters for ticket numbers, by Damm's method.

pub module

// Alphabets, tickets and saved tables all come from outside, so every index and sum is proved.
must only panic explicitly
must terminate

import ./src/backtrack { values_tried }
import ./src/checker
import ./src/format
import ./src/quasigroup
import ./src/search

pub type Checker = checker.Checker
pub type BadAlphabet = checker.BadAlphabet
pub type NotInAlphabet = checker.NotInAlphabet

pub type Format = format.Format
pub type Reading = format.Reading
pub type BadLayout = format.BadLayout
pub type BadSerial = format.BadSerial
pub type BadTicket = format.BadTicket

pub type Table = quasigroup.Table
pub type Flaw = quasigroup.Flaw
pub type NoTable = search.NoTable
pub type SymbolCount = quasigroup.SymbolCount

pub const default_work_limit = search.default_work_limit

// Finds a totally anti-symmetric quasigroup. A size always gets the same one, whatever the limit.
pub fn find_table(size: SymbolCount, work_limit: Size = default_work_limit) -> Table fails NoTable {
  claim if succeeds {
    result.rows.size == size and quasigroup.is_totally_anti_symmetric(result.rows)
  }

  claim if succeeds { result.rows == search.find_table(size, work_limit).rows }
  claim if size % 4 != 2 { succeeds }
  claim (fails NoTable.impossible(size)) == (size == 2 or size == 6)
  claim if fails and size != 2 and size != 6 { fails NoTable.out_of_effort(size, work_limit) }

  // It keeps to its work limit, and gives up only when that has no room for another try.
  claim terminates
  claim values_tried() * size <= work_limit
  claim if fails NoTable.out_of_effort(_, _) { (values_tried() + 1) * size > work_limit }

  search.find_table(size, work_limit)
}

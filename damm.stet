// Check characters for ticket numbers, by Damm's method.

pub module

import ./src/checker
import ./src/quasigroup
import ./src/search

pub type Checker = checker.Checker
pub type BadAlphabet = checker.BadAlphabet
pub type NotInAlphabet = checker.NotInAlphabet

pub type Table = quasigroup.Table
pub type Flaw = quasigroup.Flaw
pub type NoTable = search.NoTable
pub type SymbolCount = search.SymbolCount

pub const default_work_limit = search.default_work_limit

// Finds a totally anti-symmetric quasigroup. A size always gets the same one, whatever the limit.
pub fn find_table(size: SymbolCount, work_limit: Size = default_work_limit) -> Table fails NoTable {
  search.find_table(size, work_limit)
}

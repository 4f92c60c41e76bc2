// Runs what's too large for the ordinary tests: searches that use the whole default work limit, and
// a ticket of 50 million characters.
import damm { Checker, NoTable, default_work_limit, find_table }

fn runs_out_of_effort(size: damm.SymbolCount) -> Bool {
  _ = find_table(size) catch problem {
    return problem == NoTable.out_of_effort(size, default_work_limit)
  }

  false
}

fn main() {
  for size in [18, 126] {
    if not runs_out_of_effort(size) { panic("the search for {size} should run out of effort") }
  }

  // An alphabet of over 16 symbols is folded another way.
  for alphabet in ["0123456789", "0123456789ABCDEFGHIJ"] {
    checker = Checker(alphabet)
    var ticket = checker.issue("0123456789".repeat(5_000_000)).into_bytes()
    if not checker.is_valid(ticket) { panic("the long ticket should be valid") }
    ticket.swap(0, 1)
    if checker.is_valid(ticket) { panic("a swap in the long ticket should be caught") }
  }
}

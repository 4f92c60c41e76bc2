// The laws that Damm's method promises, for every checker and tickets of every length. This file is
// only here for its proofs.
import ./src/checker { Checker }
import ./src/method { rejected }

// The wrong character may be any byte, and `at` may be the check character's position.
pub proof fn a_changed_character_is_caught(checker: Checker, ticket: [u8], typed: [u8], at: Size) {
  require checker.is_valid(ticket)
  require typed.size == ticket.size, at < ticket.size
  require typed[at] != ticket[at]
  require every i in 0..ticket.size { i == at or typed[i] == ticket[i] }

  claim not checker.is_valid(typed)

  // No row of the table repeats an entry, so the change leaves the two folds apart.
  folds_stay_apart(checker, ticket, typed, at + 1)
}

pub proof fn a_swap_is_caught(checker: Checker, ticket: [u8], typed: [u8], at: Size) {
  require checker.is_valid(ticket)
  require typed.size == ticket.size, at + 1 < ticket.size
  require ticket[at] != ticket[at + 1], typed[at] == ticket[at + 1], typed[at + 1] == ticket[at]
  require every i in 0..ticket.size { i == at or i == at + 1 or typed[i] == ticket[i] }

  claim not checker.is_valid(typed)

  a_swap_parts_states(checker, checker.state_after(ticket[..at]), ticket[at], ticket[at + 1])
  folds_stay_apart(checker, ticket, typed, at + 2)
}

// Two folds in such states can't both be valid.
spec fn are_apart(s: u8, t: u8) -> Bool { s != t or s == rejected }

// The table is weakly totally anti-symmetric.
proof fn a_swap_parts_states(checker: Checker, state: u8, a: u8, b: u8) {
  require a != b

  claim are_apart(checker.step(checker.step(state, a), b), checker.step(checker.step(state, b), a))
}

// No column of the table repeats an entry, so the same characters never bring two folds together.
proof fn folds_stay_apart(checker: Checker, a: [u8], b: [u8], from: Int) {
  require a.size == b.size, 0 <= from <= a.size
  require every i in from..a.size { a[i] == b[i] }
  require are_apart(checker.state_after(a[..from]), checker.state_after(b[..from]))
  decreases a.size - from

  claim are_apart(checker.state_after(a), checker.state_after(b))

  if from < a.size { folds_stay_apart(checker, a, b, from + 1) }
}

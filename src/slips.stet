// Tells whether typed characters are within one slip of a ticket's.

// Whether they're the same, or differ by one character that's changed, dropped or added, or by two
// neighbours that are swapped.
pub fn is_within_a_slip(typed: [u8], ticket: [u8]) -> Bool {
  claim result == is_near(typed, ticket)

  var at = 0
  while at < typed.size and at < ticket.size and typed[at] == ticket[at] { at += 1 }

  // If a slip explains the difference, then one does at the first place where they differ.
  prove every slip in 0..=ticket.size {
    if typed != ticket and is_slip_at(typed, ticket, slip) { is_slip_at(typed, ticket, at) }
  }

  (got, wanted) = (typed[at..], ticket[at..])
  if got.is_empty() or wanted.is_empty() { return got.size + wanted.size <= 1 }

  is_changed = got[1..] == wanted[1..]
  is_dropped = got == wanted[1..]
  is_added = got[1..] == wanted
  is_swapped = got.size >= 2
    and wanted.size >= 2
    and got[0] == wanted[1]
    and got[1] == wanted[0]
    and got[2..] == wanted[2..]
  is_changed or is_dropped or is_added or is_swapped
}

// The definitions that the claims use.

pub spec fn is_near(typed: [u8], ticket: [u8]) -> Bool {
  typed == ticket or any at in 0..=ticket.size { is_slip_at(typed, ticket, at) }
}

pub spec fn is_slip_at(typed: [u8], ticket: [u8], at: Int) -> Bool {
  differ_only_at(typed, 1, ticket, 1, at)  // Changed.
    or differ_only_at(typed, 0, ticket, 1, at)  // Dropped.
    or differ_only_at(typed, 1, ticket, 0, at)  // Added.
    or (differ_only_at(typed, 2, ticket, 2, at)
      and typed[at] == ticket[at + 1]
      and typed[at + 1] == ticket[at])
}

// Whether a and b are the same, apart from `in_a` and `in_b` of their items that start at `at`.
pub spec fn differ_only_at(a: [u8], in_a: Int, b: [u8], in_b: Int, at: Int) -> Bool {
  0 <= at <= at + in_a <= a.size
    and at <= at + in_b <= b.size
    and a[..at] == b[..at]
    and a[at + in_a..] == b[at + in_b..]
}

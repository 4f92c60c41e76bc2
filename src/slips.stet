// Tells whether typed characters are within one slip of a ticket's.

// Whether they're the same, or differ by one character that's changed, dropped or added, or by two
// neighbours that are swapped.
pub fn is_within_a_slip(typed: [u8], ticket: [u8]) -> Bool {
  // If a slip explains the difference, then one does at the first place where they differ.
  var at = 0
  while at < typed.size and at < ticket.size and typed[at] == ticket[at] { at += 1 }

  (got, wanted) = (typed[at..], ticket[at..])
  if got.is_empty() or wanted.is_empty() { return got.size + wanted.size <= 1 }

  is_changed = got[1..] == wanted[1..]
  is_dropped = got == wanted[1..]
  is_added = got[1..] == wanted
  is_swapped = got.size >= 2
    and wanted.size >= 2
    and got[0] == wanted[1]
    and got[1] == wanted[0]
    and got[2..] == wanted[2..]
  is_changed or is_dropped or is_added or is_swapped
}

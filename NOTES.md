# Notes

## Open questions
- **Does "one lookup per character" (rule 7) count every array read? If so, the code breaks it for
  alphabets of up to 16 symbols.** The table of states is read at most once for each character. But
  with those alphabets, each read covers two characters, and first reads a second array to turn their
  bytes into a row. Counting both, a ticket of 6 to 11 characters takes 12 reads, and any other of odd
  length takes one too many. We've kept this, because the owner asked for the speed: with exactly one
  read for each character, the checks in bench/year.stet take two to three times as long. To have that
  instead, always fold with `Singles`, as larger alphabets do.
- **Should a table that is only weakly totally anti-symmetric be accepted?** The decimal table that
  is usually published for Damm's method is one: it keeps rules 1 and 2, but has 0·9 = 9·0. We
  refuse such a table by default, and accept it through a call that says "weak" in its name, so
  that tickets from other software can be checked. Every table that we find has the full property.
- **Should more slips be caught than the two that the spec names?** An extra 0 at either end of a ticket
  is never caught, which matters if tickets differ in length: 4072130 passes as the ticket of number
  407213, when 407213 was the ticket of 40721. And alphabets of odd size, such as the digits and X,
  always miss 11 typed as 22, or 407 as 704 (see README.md). Other tables would catch more of these, but
  would void printed tickets (rule 6), so we've kept the tables. They could be offered by a new call.

## Rules that must always hold
1. A valid ticket with one character changed is never valid, even if that's the check character.
2. A valid ticket with two unequal neighbours swapped is never valid, even if one is the check
   character.
3. A ticket that we issue is valid.
4. No table is handed out or accepted unless it has passed an exhaustive test of its properties.
5. We're told "impossible" for two or six symbols and for no other number. A search that reaches its
   work limit stops, and says that instead.
6. The same alphabet always gets the same table, so tickets that are already printed stay valid.
7. Checking a ticket takes no more than one lookup for each character, and allocates nothing. The
   first open question says where the code may fall short of this.

## Other rules
- An empty number can be issued. Its ticket is just the check character.
- A bad alphabet is refused before any search, so "aa" is `repeated` and not `impossible`.
- Two and six symbols are `impossible` at any work limit, and a table from a formula uses none of it.
- A size outside 1 to 128 is the caller's mistake in `find_table`. Test one that comes from input with
  `SymbolCount.of`.
- So is a work limit outside 0 to 2^56, such as `Int.max_value()`. It panics.

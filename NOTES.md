# Notes

## Open questions
- **Does leaving out every zero count, if just one character remains?** We take it not to in rule 16,
  since the ticket asks for at least two when suggesting. It only matters for serial 0, with a supplied
  table in which 0·0 isn't 0. If its ticket is 000-001, then "12", typed for "1", doesn't suggest it.

## Rules that must always hold
1. A valid ticket with one character changed is never valid, even if that's the check character.
2. A valid ticket with two unequal neighbours swapped is never valid, even if one is the check
   character.
3. A ticket that we issue is valid.
4. No table is handed out or accepted unless it has passed an exhaustive test of its properties.
5. We're told "impossible" for two or six symbols and for no other number. A search that reaches its
   work limit stops, and says that instead.
6. The same alphabet always gets the same table, so tickets that are already printed stay valid.
7. Checking a ticket takes at most one lookup for each character, and allocates nothing. A lookup is
   a read of the table of states. Alphabets of up to 16 symbols keep their fast way, which reads a
   second array too, and the count of all reads stays as README.md gives it.
8. Every serial that fits a format prints a ticket that reads back as that serial.
9. A printed ticket that's typed with all its zeros and one slip is never read as another serial, and
   its own serial, if open, is always suggested. A slip is one character changed, dropped or added, or
   two neighbours swapped. So text that's exactly one zero short is refused, unless it's all zeros.
10. No typed text, layout or serial can crash the program.
11. Reading a good ticket, short or full, allocates nothing, even if its zeros are counted.
12. Short text that's accepted gives the same serial as it does with its zeros typed out.
13. Text that was accepted before short text was allowed still gives the same serial.
14. The count of zeros put back is the ticket's length less the characters that counted. Asking for it
    never changes what's accepted, nor the serial or the reason.
15. Short text is only read if each of its breaks is where the layout has a space or a dash, counting
    from the right. Text of the full length may have breaks anywhere.
16. If leaving out a ticket's leading zeros, down to two characters, and then making one slip gives
    short text, the ticket's own serial, if open, is always suggested.

## Other rules
- An empty number can be issued. Its ticket is just the check character.
- A bad alphabet is refused before any search, so "aa" is `repeated` and not `impossible`.
- Two and six symbols are `impossible` at any work limit, and a table from a formula uses none of it.
- A size outside 1 to 128 is the caller's mistake in `find_table`. Test one that comes from input with
  `SymbolCount.of`.
- So is a work limit outside 0 to 2^56, such as `Int.max_value()`. It panics.
- A layout with several faults is refused for the first of these: a character that it can't have (the
  leftmost), its number of #s, and too many serials.
- A # in a layout always stands for one of the ticket's characters, even if the alphabet has #.
- In typed text, a character is a Unicode code point. So an é that's sent as e and a combining accent
  is two characters. Only ASCII's space and dash are skipped, and not a no-break space or an en dash.
- Text that's one zero short is refused even if its dash is in the right place, so "00-078" is refused
  like "00078".

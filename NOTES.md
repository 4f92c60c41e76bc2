# Notes

## Rules that must always hold
1. A valid ticket is never valid once one character is changed or two unequal neighbours are swapped,
   even if that involves the check character.
2. A ticket that we issue is valid, and every serial that fits a format prints a ticket that reads back
   as that serial.
3. No table is handed out or accepted unless it has passed an exhaustive test of its properties.
4. We're told "impossible" for two or six symbols and for no other number. A search that reaches its
   work limit stops, and says that instead.
5. The same alphabet always gets the same table, so tickets that are already printed stay valid.
6. Checking a ticket allocates nothing, and nor does reading a good one, short or full, even if its
   zeros are counted. Checking takes at most one lookup, which is a read of the table of states, for
   each character. Alphabets of up to 16 symbols read a second array too, and the count of all reads is
   the one that README.md gives.
7. One slip never loses a serial. A slip is one character changed, dropped or added, or two neighbours
   swapped.
   - A printed ticket that's typed with all its zeros and one slip is never read as another serial. So
     text that's exactly one zero short is refused, unless it's all zeros.
   - That ticket's own serial, if open, is always suggested. So it is if leading zeros are left out,
     with at least two characters remaining, and one slip then gives short text.
8. No typed text, layout or serial can crash the program.
9. Short text that's accepted gives the same serial as it does with its zeros typed out.
10. The count of zeros put back is the ticket's length less the characters that counted. Asking for it
    never changes what's accepted, nor the serial or the reason.
11. Short text is only read if each of its breaks is where the layout has a space or a dash, counting
    from the right. Text of the full length may have breaks anywhere.

## Other rules
- An empty number can be issued. Its ticket is just the check character.
- A # in a layout always stands for one of the ticket's characters, even if the alphabet has #.
- In typed text, a character is a Unicode code point. So an é that's sent as e and a combining accent
  is two characters. Only ASCII's space and dash are skipped, and not a no-break space or an en dash.

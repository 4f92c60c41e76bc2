# Reviews

## 2027-01-06, at 2b5fd60
**No bug found.** The gaps below are all as README.md or NOTES.md describes, but could hurt a user.

### For the owner to decide
Worst first. Unless it says otherwise, the alphabet is "0123456789" and the layout is "###-###".

1. **Part of a ticket can be read as another guest's serial, with no warning.** This comes with the
   ticket on short text. Before it, all of these were refused for their length.
   - Half a ticket: "507", from 507-000, reads as 50. That's 1 in 10 of either half.
   - A ticket with two characters dropped: "5542", from 505-402, reads as 554. Also 1 in 10.
   - One slip in short text: for 005-318, "538" in place of "5318" reads as 53. For serials 1 to 999,
     288 of the 3,888 drops are misread, and 288 of the 48,870 added digits. An extra 0 at the end is
     misread for every serial from 1 to 99, so "780" for "78" reads as 78 and not 7.
   - The serial without its check character: "5008" reads as 500.

   `read` doesn't tell its caller that the text was short, so the desk can't easily ask the clerk to
   confirm just those. Is that acceptable?
2. **One zero can't be left out, though TICKET.md says that it can.** "40713" (040-713), "000-78" and
   "00078" are refused for their length, while "0078" reads as 7. So is "78" with the layout "###".
   A clerk who leaves out all the zeros is refused for 9,000 of the 10,000 serials that have any, namely
   1000 to 9999. Each is still suggested. It keeps rule 9, and is the first open question in NOTES.md.
3. **After a dropped or added character in short text, the right serial is usually not suggested.**
   With 0 to 999 open, "409", typed for "4079" (serial 407), suggests 40, 41, 70 and 840. For serials 1
   to 999, the right one is missing after 69% of drops and 75% of added digits. That's what TICKET.md
   specifies, but README.md didn't warn of it.
4. **An odd number of symbols misses three kinds of slip every time.** With "0123456789X" and "######",
   "41172X" reads as 60095, and "42272X" and "472X" as 61547 and 563. "40721X" and "70421X" are both
   accepted too. Ten symbols miss 7 to 10% of those, and 12 or 36 miss 18 to 25%. The owner has settled
   on no new tables, but the left-out pair ("472X") was caught by its length then.
5. **A work limit of `Int.max_value()`, meant as no limit, panics** when it comes from input. Only
   NOTES.md said so.

### What was tried
All through a separate program that added the package with `stet add`.
- 865,000 calls, compared with a model in Python that was written for this review, with no difference.
  They covered every size that gets a table, alphabets with both cases, #, dashes, spaces and control
  characters, supplied tables in which 0·0 isn't 0, the shortest and longest layouts, and full and
  short tickets with up to two slips, including non-ASCII keys. Each table found passed the model's own
  test of total anti-symmetry.
- The seven cases in TICKET.md, and all 600,000 single drops from a full ticket. None is misread, and
  each serial is suggested.
- Tables that are cut short, out of range or repeat a row, and bad alphabets. Each gets a true reason.
- 200 tasks that share one format and make their own. Two million open serials, all tied or nearly,
  take 0.2 s to suggest from.
- slow/every_size.stet, the demo, and the benchmarks of formats and of a year, with 100 MB of text.
  A search that runs out of effort takes 1 to 2 s.

JavaScript builds weren't tried.

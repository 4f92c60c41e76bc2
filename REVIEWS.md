# Reviews

## 2027-01-06, at 2b5fd60
**No bug found.** The gaps below are all as README.md or NOTES.md describes, but could hurt a user.

### For the owner to decide
Worst first. Unless it says otherwise, the alphabet is "0123456789" and the layout is "###-###".

1. **Part of a ticket can be read as another guest's serial, with no warning.** This comes with the
   ticket on short text. Before it, all of these were refused for their length.
   - Half a ticket: "507", from 507-000, reads as 50. That's 1 in 10 of either half.
   - A ticket with two characters dropped: "5542", from 505-402, reads as 554. Also 1 in 10.
   - One slip in short text: for 005-318, "538" in place of "5318" reads as 53. For serials 1 to 999,
     288 of the 3,888 drops are misread, and 288 of the 48,870 added digits. An extra 0 at the end is
     misread for every serial from 1 to 99, so "780" for "78" reads as 78 and not 7.
   - The serial without its check character: "5008" reads as 500.

   `read` doesn't tell its caller that the text was short, so the desk can't easily ask the clerk to
   confirm just those. Is that acceptable?
2. **One zero can't be left out, though TICKET.md says that it can.** "40713" (040-713), "000-78" and
   "00078" are refused for their length, while "0078" reads as 7. So is "78" with the layout "###".
   A clerk who leaves out all the zeros is refused for 9,000 of the 10,000 serials that have any, namely
   1000 to 9999. Each is still suggested. It keeps rule 9, and is the first open question in NOTES.md.
3. **After a dropped or added character in short text, the right serial is usually not suggested.**
   With 0 to 999 open, "409", typed for "4079" (serial 407), suggests 40, 41, 70 and 840. For serials 1
   to 999, the right one is missing after 69% of drops and 75% of added digits. That's what TICKET.md
   specifies, but README.md didn't warn of it.
4. **An odd number of symbols misses three kinds of slip every time.** With "0123456789X" and "######",
   "41172X" reads as 60095, and "42272X" and "472X" as 61547 and 563. "40721X" and "70421X" are both
   accepted too. Ten symbols miss 7 to 10% of those, and 12 or 36 miss 18 to 25%. The owner has settled
   on no new tables, but the left-out pair ("472X") was caught by its length then.
5. **A work limit of `Int.max_value()`, meant as no limit, panics** when it comes from input. Only
   NOTES.md said so.

### What was tried
All through a separate program that added the package with `stet add`.
- 865,000 calls, compared with a model in Python that was written for this review, with no difference.
  They covered every size that gets a table, alphabets with both cases, #, dashes, spaces and control
  characters, supplied tables in which 0·0 isn't 0, the shortest and longest layouts, and full and
  short tickets with up to two slips, including non-ASCII keys. Each table found passed the model's own
  test of total anti-symmetry.
- The seven cases in TICKET.md, and all 600,000 single drops from a full ticket. None is misread, and
  each serial is suggested.
- Tables that are cut short, out of range or repeat a row, and bad alphabets. Each gets a true reason.
- 200 tasks that share one format and make their own. Two million open serials, all tied or nearly,
  take 0.2 s to suggest from.
- slow/every_size.stet, the demo, and the benchmarks of formats and of a year, with 100 MB of text.
  A search that runs out of effort takes 1 to 2 s.

JavaScript builds weren't tried.

## 2027-01-06, a second review, at 82eb4b9
**No bug found.** The code is the same as above, so this one looked where that one didn't.

### For the owner to decide
Worst first, with the same alphabet and layout as above. The first three follow from TICKET.md and add
to gap 1 above, and the last adds to gap 2. README.md doesn't warn of the first.

1. **A short ticket typed twice, or two typed together, reads as a third serial.** Two valid tickets
   joined are valid again, as "407213407213" is for `is_valid`, so only the length can catch it.
   - "78 78" reads as 787, and so does "78" on each of two lines. "4079 78" reads as 40797.
   - Of the 9,801 pairs of serials from 1 to 99, 8,181 are read as a serial. With the layout
     "####-####-####-####" they all are, and "407213 407213" reads as 40721340721.

   Should a space or a line end in the middle of short text still be skipped? Case 1 in TICKET.md
   asks for that of a space.
2. **A wide layout misreads more added digits.** With "###-###", "40790", typed for "4079", is refused
   only because it's one short. With "####-####-####-####" it reads as 4079 and not 407. For serials 1
   to 999, 3,888 of the 48,870 added digits are misread there, against the 288 above.
3. **Leaving out the zeros of each group can give another serial.** A guest with 012-034 may say
   "twelve, thirty-four", and "12-34" reads as 123 and not 1203. From serial 100 up, 9,990 tickets have
   a second group that starts with 0. Typed that way, 180 are misread and the rest are refused. For
   1,548 of those refused, such as "280-1" for 280-001, the right serial isn't suggested.
4. **Adding one # to a layout stops the tickets already printed from being read.** With "###-####",
   "407-213" has the wrong length, though 40721 is suggested. Only 000-000 still reads as its serial.
   With two more #s, all 100,000 do.

### What was tried
All through separate programs that added the package with `stet add`.
- JavaScript (development, plain and release builds) and Wasm. Each matched a new model in 247,000
  calls, over every size that gets a table, shuffled alphabets and tables, serials around 2^31, 2^32 and
  10^15, and text with emoji, byte order marks, NULs and half a surrogate pair. Their tables are the
  same as native code's. Running out of effort takes 7 to 8 s in JavaScript, or 12 s in a development
  build, where README.md gives 1 to 2 s.
- 160,000 calls from C, with tickets of 0 to 40 bytes that lie against unreadable memory on either
  side. Nothing was read outside them, and valgrind found no error and no leak.
- All 161,871 Latin squares of up to five symbols. `from_rows` and `from_weak_rows` accept just the
  right ones. Ten symbols get the same table or `out_of_effort` at 2,000 work limits up to 60,000.
  Eighteen still run out of effort at 30 times the default limit.
- What README.md says is only tested of short text: every short ticket with one character typed as any
  ASCII one that isn't skipped, or two neighbours swapped. That's 6.7 million texts, with our table
  and again with the published one. None is misread, and each serial is suggested.
- A format as a constant, copies that outlive the original, and rows saved as JSON and loaded. The
  compiler refused five ways to forge or change a table, a checker or a format.
- Both programs in README.md, and `stet release` on a copy of the package.

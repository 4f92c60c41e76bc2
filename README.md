# damm
One slip in a laundry ticket's number can send a hotel guest's shirts to the wrong room. This Stet
package ends each ticket with a check character, which it works out from the others by Damm's method. If
a clerk gets one character wrong, or swaps two neighbours, the ticket is never taken for another
guest's. When a ticket is refused, the package can suggest which one was meant.

That promise is proved for a ticket that's typed in full, and only tested for one whose leading zeros
are left out. The rules for printing, reading and suggesting are proved too. "What's proved" and
"What's only tested" say how far the proofs go. Some other mistakes can get through, so read
"Slips that can be missed" before you rely on the package.

## Running a front desk
A desk prints a ticket for each order, and later reads what the clerk types. It has the clerk confirm
text that's shorter than a ticket, and suggests tickets after a refusal. To try that, make a program and
add this package to it:

```sh
stet new desk tool empty
cd desk
stet add PATH/TO/damm laundry/damm
```

Replace src/main.stet with this, and run it with `stet run src/main.stet`:

```stet
import laundry/damm { Checker, Format }

fn main() {
  // Making a checker may take a search, so do this once and keep the format.
  format = Format(Checker("0123456789"), "###-###")
  Console.print("Your ticket is {format.print(40721)}")

  open = [50, 40700, 40721, 40771]  // These orders haven't been collected yet.
  for typed in ["407 213", "507", "407-214", "555-555"] {
    Console.print("{typed}: {answer(format, typed, open)}")
  }
}

fn answer(format: Format, typed: Str, open: [Int]) -> Text {
  reading = format.read_counting_zeros(typed) catch reason {
    // Even one suggestion is only a guess, so the clerk chooses.
    tickets = format.suggest(typed, open).map(meant => format.print(meant))
    if tickets.is_empty() { return "{reason}. Please type it again." }
    return "{reason}. Did you mean {tickets.join(" or ")}?"
  }

  // "507" may be short for 000-507, or half of a torn 507-000. So the clerk confirms it.
  if reading.zeros_put_back > 0 { return "Does the ticket say {format.print(reading.serial)}?" }

  "serial {reading.serial}"
}
```

It prints:

```text
Your ticket is 407-213
407 213: serial 40721
507: Does the ticket say 000-507?
407-214: the check character doesn't match. Did you mean 407-213 or 407-714?
555-555: the check character doesn't match. Please type it again.
```

A *serial* is your own number for an order, such as 40721, and it's *open* until the order is collected.
The *alphabet* is the characters that tickets are written in, which are also called its *symbols*. A
*checker* works out check characters for one alphabet, from a *table* of numbers that it finds. A
*format* adds a *layout*, such as "###-###", which gives every ticket the same length. A *slip* is one
character that's changed, dropped or added, or two neighbours that are swapped.

| Call | What it does |
|-|-|
| `Checker(alphabet, work_limit)` | Makes a checker. The limit on its search is optional. It fails with `BadAlphabet` or `NoTable`. |
| `Format(checker, layout)` | Makes a format from any checker. It fails with `BadLayout`. |
| `format.serial_count` | Says how many serials it holds. They go from 0 to one less than that. |
| `format.print(serial)` | Returns the ticket. It fails with `BadSerial` if the serial is negative or doesn't fit. |
| `format.read(typed)` | Returns the serial. It fails with `BadTicket`. |
| `format.read_counting_zeros(typed)` | Does the same, but returns a `Reading`, which has the `serial` and `zeros_put_back`. |
| `format.suggest(typed, open)` | Returns those of the open serials that the clerk may have meant. |

demo/main.stet is the same desk, with more kinds of typing. In this package's folder,
`stet run demo/main.stet` runs it.

## The rules for tickets
### Alphabets
An alphabet is a string of 1 to 128 distinct ASCII characters, whose order matters. The same alphabet
always gets the same table, and so the same tickets. But there's no table for 2 or 6 symbols, and by
default the search finds none for 18, 22, 26 and so on: see "Which alphabets have a table".

### Layouts
Each # stands for one of the ticket's characters, and the last is the check character. Spaces and dashes
are printed as they stand. A layout is refused for the first of these that applies:

| `BadLayout` | Why |
|-|-|
| `unknown_character(at)` or `separator_in_alphabet(at)` | It has any other character, or a space or dash that's in the alphabet. `at` is the leftmost one, counted from 0. |
| `wrong_length(found)` | It has fewer than 2 or more than 16 #s. |
| `too_many_serials` | It would hold more than 10^15 serials. |

### Printing
A serial is written in the alphabet as in that base, with the first character as zero, and padded on the
left. With "0123456789ABCDEF" and "## ###", 48879 prints as "BE EF7".

### Reading
Spaces, dashes, tabs, carriage returns and line feeds are skipped wherever they are, unless they're in
the alphabet. A letter from A to Z that isn't in the alphabet is read as its other case, if that one is,
so "be-ef7" reads as 48879. Text is refused for the first of these that applies. A program can match on
the reason, and `"{reason}"` words it for a clerk.

| `BadTicket` | Why | Example |
|-|-|-|
| `not_in_alphabet(at)` | `at` is the first such character, counted from 0 in the text as typed. | "4O7-21" has one at 1. |
| `wrong_length(found, wanted)` | It has fewer than two characters, or too many, or is short text that has a break in the wrong place or is one zero short, as told below. `found` leaves out what was skipped. | "4072130" has 7, and 6 are wanted. |
| `wrong_check_character` | The check character doesn't match. | "470-213" or "79" |

### Short text
The clerk may leave out a ticket's leading zeros. Text is *short* if, after skipping, it has at least
two characters but fewer than a ticket has. Its zeros are then put back on the left. So "78", "078" and
"0-078" all read as 7, like "000-078". Zero is the alphabet's first character, as in printing.

Short text may also be part of another guest's ticket, and with ten symbols about one half ticket in
ten is read as a serial. So a desk should call `read_counting_zeros`, and have the clerk confirm the
ticket whenever `zeros_put_back` isn't 0, as above. It's always 0 for text of the full length.

A *break* is one or more skipped characters between two that count. In short text, each break must be
where the layout has a space or a dash, counting from the right. Any skipped character will do, and a
break may be left out. So "4079", "4-079" and "4 079" all read as 407. "78 78" and "12-34" have the
`wrong_length`, whether or not the check character matches. Text of the full length may have breaks
anywhere.

The clerk can't leave out just one zero. "40713" may be 040-713, or 407-213 with its 2 dropped, and a
ticket that's typed with all its zeros and one slip must never be read as another serial. So text that's
one character short, and whose check character matches with a zero put back, has the `wrong_length`,
unless it's all zeros. `suggest` offers both tickets if they're open. A dash in the right place doesn't
help, so "00-078" is refused like "00078".

### Suggesting
The text is skipped and its case is changed as in reading. A serial is suggested exactly when what
remains equals its ticket's characters, or differs from them by one slip. A character outside the
alphabet, even é, counts as one, and breaks make no difference.

Short text also suggests all that it would with its zeros put back, and each serial whose ticket is
within one slip of it once some or all of the ticket's leading zeros are left out, with at least two
characters remaining. So with 0 to 99 open, "79" suggests 7, 8, 57, 70 and 79. And "409", typed for
"4079", suggests 407 if that's open.

The open serials may be in any order, and those that don't fit are ignored. You get every match,
smallest first and each once. Let the clerk choose, since even a single match is only a guess.

### Widening a layout
Adding just one # stops printed tickets from being read, since they're then one zero short. Add two or
more at once, at the far left, and keep each space and dash where it is, counting from the right. So
"###-###" can become "#####-###" or "##-###-###", but not "####-###" or "####-####".

Keep the same checker. With its table, a leading zero must make no difference to the check character.
That's so for every table that this package finds, and for the one that's usually published for Damm's
method. For a table of your own, see "How the check works".

The old tickets are then short text, with its limits, so a desk that confirms short text asks about
each of them.

## Slips that can be missed
A checker always catches one changed character, or one swap of unequal neighbours. A format also catches
one added or dropped character, by the length, if the ticket is typed with all its zeros. But other
mistakes may be read as another serial:
- Short text may have a character added or dropped. "780", typed for "78", reads as 78 and not 7.
- A wide layout misreads that more often. "40790", typed for "4079", is refused with "###-###", and
  reads as 4079 with "####-####-####-####". For serials 1 to 999, 0.6% of added digits are misread with
  the first, and 8% with the second.
- A ticket with two or more characters dropped is taken for short text. With ten symbols, about one in
  ten of those is misread.
- Two short tickets that are typed together may be read as one, if they make up the full length, or have
  no break in the wrong place. "120 135", for 12 and 13, reads as 12013, and "7878" as 787.

A desk that confirms short text gets to ask about those that are short. It isn't warned of one that
makes up the full length, like "120 135".

The tables that this package finds have blind spots of their own:
- A checker that's used without a format never catches an extra 0 (the alphabet's first character) at
  either end, so 0407213 and 4072130 are as valid as 407213. Other extra or dropped characters are
  sometimes missed. So use a format if you can.
- With an odd number of symbols, such as "0123456789X", three more mistakes are never caught: a doubled
  character typed as another (41172X and 42272X), a doubled character left out (472X), and a swap across
  one character (40721X and 70421X). Ten symbols miss about one in ten of those, and twelve about one in
  five. A format misses all three too, since it takes 472X for 00472X.

## Using a checker without a format
A checker by itself issues and checks tickets of any length. It takes them exactly as typed, so it
doesn't allow spaces, dashes or the other case, and doesn't check the length.

```stet
import laundry/damm { Checker }

fn main() {
  checker = Checker("0123456789")
  Console.print(checker.issue("40721"))  // 407213
  Console.print("{checker.is_valid("407213")}")  // true
  Console.print("{checker.is_valid("470213")}")  // false
}
```

| Call | What it does |
|-|-|
| `checker.issue(number)` | Returns the number with its check character added. It fails with `NotInAlphabet`. |
| `checker.check_character(number)` | Returns just that character. |
| `checker.is_valid(ticket)` | Checks text or bytes. An empty ticket isn't valid, nor is one with a character outside the alphabet. |

## Tables
### How the check works
A table has a row and a column for each symbol, numbered from 0 in the alphabet's order. We write x·y
for the entry in row x and column y, so 0·0 is the entry at the top left.

To check a ticket, a checker keeps one number, called the *state*, which starts at 0. For each character
in turn, the state becomes the entry in the state's row and that character's column. Going through a
ticket in this way is called *folding* it. The ticket is valid if the last state is 0, and the check
character is the one that makes it so. If 0·0 is 0, leading zeros leave the state at 0, and so make no
difference. Widening a layout needs that.

Only some tables catch every changed character and every swap:
- A table is a *quasigroup* if no row or column repeats an entry. That catches a changed character.
- It's *weakly totally anti-symmetric* if (c·x)·y and (c·y)·x differ, for every state c, whenever x and
  y do. That catches a swap.
- It's *totally anti-symmetric* if x·y and y·x then differ too. The tables found here are all like that.

### Saving a table, or using your own
| Call | What it does |
|-|-|
| `find_table(size, work_limit)` | Finds a totally anti-symmetric quasigroup, whose `rows` you can read and save. It fails with `NoTable`. |
| `Table.from_rows(rows)` | Tests a table of your own, and fails with the `Flaw` that it finds. |
| `Table.from_weak_rows(rows)` | Does the same, but lets x·y equal y·x. Such a table catches the same slips. |
| `Checker.with_table(alphabet, table)` | Uses a table that you already have. |

The table found for ten digits isn't the one that's usually published. To match other software, give its
table to `Table.from_weak_rows`. Going the other way takes care. Software that uses the fold's last
state as the check character needs a table in which x·x is always 0, and the one for ten digits here
isn't like that.

### Which alphabets have a table
A formula gives the table for most sizes. The others need a search by backtracking, which fills in one
cell at a time and goes back when it's stuck. The *work limit* says how many steps that may take.

| Symbols | Result | Time in native code |
|-|-|-|
| Odd, or a multiple of 4 | Found by a formula | Up to 2 ms |
| 10 | Found by backtracking, as your program is built | At once |
| 14 | Found by backtracking | 0.15 s |
| 2 or 6 | `NoTable.impossible` | At once |
| 18, 22, 26… | `NoTable.out_of_effort`: a table exists, but the default limit doesn't reach it | 1 to 2 s |

For a size in the last two rows, add or remove a symbol. The work limit counts steps and not time, so
the outcome is the same on every machine. A formula uses none of it, and two and six symbols are
`impossible` at any limit.

`Checker(…)` and `find_table` panic on a work limit outside 0 to 2^56, such as `Int.max_value()`, and so
does `find_table` on a size outside 1 to 128. Test a limit or a size that comes from input with
`Size.of` or `SymbolCount.of`.

## Speed
All the times in this file are for native code, as `stet build` makes it, on one core. They don't apply
to JavaScript, or to `stet run`, which doesn't optimize.

A format reads 15 to 45 million tickets a second. Short text takes a second pass, for its breaks, and
the longest is read at 13 to 23 million. It suggests from 100,000 open tickets in 4 to 14 ms. Suggesting
stops as soon as the text has too many characters, but what's skipped takes about 1.5 ms for each
megabyte. bench/format.stet times those.

A checker's speed depends on the size of its alphabet:

| Symbols | A checker holds | It folds | To check | To issue |
|-|-|-|-|-|
| Up to 16 | 170 KB | Two characters a step | 5 ns | 11 ns |
| More | 64 KB, and its table's rows | One character a step | 16 ns | 21 ns |

Those times are for tickets of 6 to 12 characters in mixed order. With up to 16 symbols, such tickets
take a path with no loop, and other lengths take longer when they're mixed. Making a checker for up to
13 symbols takes about 30 µs.

bench/year.stet times a year of tickets, which is 60 million issued and 300 million checks, in about
2.3 s. bench/main.stet times the searches, and tickets that all have one length.

## What's proved
`stet prove --thorough` proves these for every input, and not just for examples. Those marked
(proved.stet) are laws in that file, and the others are claims on the functions and types themselves.

These hold for every checker, and tickets of every length:
- A valid ticket is no longer valid after one character is changed to any other byte, or two unequal
  neighbours are swapped. That includes the check character (proved.stet).
- `is_valid` gives the answer of the plain fold in "How the check works", whichever path it takes.
- `issue` and `check_character` succeed exactly when the number is in the alphabet. `issue` returns
  that number and what `check_character` returns, which make a valid ticket. Otherwise both give the
  position of the first byte that isn't in the alphabet.
- Those three calls never panic. `is_valid` and `check_character` never allocate.

These hold for every format, whatever its checker and layout:
- Every serial that fits prints a ticket that reads back as that serial (proved.stet).
- A ticket that's typed with all its zeros and one slip, even at a space or a dash, is refused or read
  as its own serial. That serial, if open, is always suggested (proved.stet). Short text with a slip
  may be misread: see "Slips that can be missed".
- If leading zeros are left out, with at least two characters remaining, and one slip then gives short
  text, the ticket's own serial, if open, is always suggested (proved.stet).
- Short text that's accepted gives the same serial as it does with its zeros typed out. If two or more
  zeros are left out, two or more characters remain, and it has no break in the wrong place, it's
  accepted whenever the full text is (proved.stet).
- Short text with a break in the wrong place is always refused.
- Text of the full length with a matching check character reads as the number before that character
  (proved.stet).
- Text that's refused for being one zero short could always be another ticket with its last character
  dropped (proved.stet).
- `Format(…)`, `print` and `read` succeed exactly when the rules above say so, and give what those say.
  A refused layout or text gets the first reason that applies, with the right position or counts.
- `suggest` gives exactly the open serials that fit and that "Suggesting" describes, smallest first and
  each once.
- `read_counting_zeros` accepts the same text as `read`, with the same serial or reason. Its count is
  the ticket's length less the characters that counted. The serial's ticket is exactly that many zeros
  and then those characters (proved.stet).
- None of those five calls ever panics. Neither way of reading ever allocates.

"Never allocates" is checked for native code, but not for JavaScript. The proofs work on UTF-8 bytes, so
it's only tested that a character such as é counts as one, and that positions count characters.

These hold for tables, and the search for them:
- `from_rows` accepts exactly the totally anti-symmetric quasigroups of up to 128 symbols, and
  `from_weak_rows` exactly the weakly totally anti-symmetric ones. Neither they nor `with_table` ever
  panic.
- A `Flaw` or a `BadAlphabet` that's reported is really there, at the place that it names.
- `Checker(…)` fails with `BadAlphabet` exactly when the alphabet is bad. Otherwise it and `find_table`
  say `impossible` for two and six symbols and for no others. Their only other failure is
  `out_of_effort`, which a size that has a formula never gets. They aren't proved never to panic: see
  "What's checked as it runs".
- A search always ends, and never goes over its work limit. It says `out_of_effort` only when the limit
  has no room to try another value in a cell. With n symbols, each try counts as n steps. The work
  between tries, and the testing of the table that's found, aren't counted.

In the whole package, no index is out of range, no sum overflows, and every loop ends.

## What's only tested
`stet test --thorough --scripts` runs the tests. These rules rest on them, and aren't proved:
- Every size with a formula gets a table, and so do 10 and 14. The tests run each of 18, 22… 126 out of
  effort at small limits, and 18 and 126 at the default one. slow/every_size.stet, which is run by hand,
  tries every size at the default limit.
- Those tables never change, and nor does the least limit that finds one. That `Checker(…)` and
  `find_table` pass on the search's table unchanged is proved.
- No table exists for two or six symbols, which a test shows by trying them all. That one exists for
  every other size is Damm's theorem, which we take on trust.
- Short text with one character typed as another that isn't skipped, or two neighbours swapped, is never
  read as another serial.
- Only tests say which `Flaw` or `BadAlphabet` is reported when there are several, which numbers a
  `BadSerial` holds, and how the messages are worded.

The speeds, and the seconds that the default limit takes, are only measured.

## What's checked as it runs
The formulas and the backtracking aren't proved to make good tables. Each table that they make is
checked, on every call, by the test in `from_rows`, and a bad one would be a panic. So would a search
that left a cell empty, or that tried everything and found nothing. So `Checker(…)` and `find_table`
aren't proved never to panic, and what's said of their results is for the calls that don't.

`stet add` reports six calls of `panic`. Three are the ones above, one can only stop a build, and two
are proved never to be reached. A work limit or a size that's out of range panics too, as
"Which alphabets have a table" warns.

## How many reads a check takes
A checker turns its table into an array of next states, which is the *table of states*, and a *lookup*
is one read of that. It's proved that `is_valid` takes at most one lookup for each character. With up to
16 symbols, each lookup covers two characters and needs a read of a second array. The count of all reads
is proved to be exactly this:

| Symbols | Ticket's length | Reads of both arrays |
|-|-|-|
| Over 16 | Any | One for each character |
| Up to 16 | 6 to 12 | 12 |
| Up to 16 | Any other | The length, rounded up to an even number |

That counts the reads of the arrays that are made for folding (src/lookup.stet), and not those of the
ticket itself. The lookups of `issue` and `check_character` aren't counted.

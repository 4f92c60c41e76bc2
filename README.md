# damm
Gives a ticket number a check character, by Damm's method, so that any one mistyped character, or any
swap of two unequal neighbours, makes the ticket invalid.

Add it to a program with `stet add PATH/TO/damm laundry/damm`, and then:

```stet
import laundry/damm { Checker }

fn main() {
  checker = Checker("0123456789")  // This finds a table, so do it once and keep the checker.
  Console.print(checker.issue("40721"))  // 407213
  Console.print("{checker.is_valid("407213")}")  // true
  Console.print("{checker.is_valid("470213")}")  // false
}
```

demo/main.stet is a longer example. Build it with `stet build demo/main.stet -o tmp/demo`.

| Call | What it does |
|-|-|
| `Checker(alphabet, work_limit)` | Finds a table for an alphabet. The limit is optional. It fails with `BadAlphabet` or `NoTable`. |
| `checker.issue(number)` | Returns the number with its check character added. It fails with `NotInAlphabet`. |
| `checker.check_character(number)` | Returns just that character. |
| `checker.is_valid(ticket)` | Checks text or bytes. An empty ticket isn't valid, nor is one with a character outside the alphabet. |
| `find_table(size, work_limit)` | Finds a totally anti-symmetric quasigroup, whose `rows` you can read and save. It fails with `NoTable`. |
| `Table.from_rows(rows)` | Tests a table of your own, and fails with the `Flaw` that it finds. |
| `Table.from_weak_rows(rows)` | The same, but lets x·y equal y·x. Such a table catches the same slips. |
| `Checker.with_table(alphabet, table)` | Uses a table that you already have. |

An alphabet is a string of 1 to 128 distinct ASCII characters, whose order matters. Tickets are taken
exactly as typed, so trim spaces or change case first if you want to allow those. A dropped or extra
character isn't always caught: with the tables found here, a leading 0 (the alphabet's first
character) never is. So check the ticket's length too.

The table found for ten digits isn't the one that's usually published. To match other software, give
its table to `Table.from_weak_rows`.

## Which alphabets have a table
| Symbols | Result | Time |
|-|-|-|
| Odd, or a multiple of 4 | Found by a formula | Up to 2 ms |
| 10 | Found by backtracking, as your program is built | At once |
| 14 | Found by backtracking | 0.15 s |
| 2 or 6 | `NoTable.impossible` | At once |
| 18, 22, 26… | `NoTable.out_of_effort`: a table exists, but the default limit doesn't reach it | 1 to 2 s |

For a size in the last two rows, add or remove a symbol. The work limit counts steps and not time, so
the outcome is the same on every machine.

## Speed
| Symbols | A checker holds | It folds | To check | To issue |
|-|-|-|-|-|
| Up to 16 | 170 KB | Two characters a step | 5 ns | 11 ns |
| More | 64 KB, and its table's rows | One character a step | 16 ns | 21 ns |

Those times are for one core, and tickets of 6 to 12 characters in mixed order. With up to 16 symbols,
such tickets take a path with no loop, and other lengths take longer when they're mixed. Making a
checker for up to 13 symbols takes about 30 µs.

bench/year.stet times a year of tickets, which is 60 million issued and 300 million checks, in about
2.3 s. bench/main.stet times the searches, and tickets that all have one length.

## What's proved
- A valid ticket is no longer valid after one character is changed to any other byte, or two unequal
  neighbours are swapped. That includes the check character, for every checker and every length
  (proved.stet).
- `is_valid` gives the answer of a plain fold through the table, whichever path it takes.
- `issue` succeeds exactly when the number is in the alphabet, and returns that number and one more
  character, which make a valid ticket.
- `from_rows` accepts exactly the totally anti-symmetric quasigroups of up to 128 symbols, and
  `from_weak_rows` exactly the weakly totally anti-symmetric ones.
- A search says `impossible` for two and six symbols and for no others. Its only other failure is
  `out_of_effort`.
- `is_valid` and `check_character` never allocate, and `is_valid` never panics.

The formulas and the backtracking aren't proved. Each table that they make is checked, on every call,
by the test in `from_rows`, and a bad one would be a panic.

It's only tested that the search finds the tables above, stops at its limit, and gives the same table
each time, and that no table exists for two or six symbols (by trying them all). The speeds are only
measured, and the number of lookups is neither proved nor tested.

// Times a hotel group's year of laundry tickets. For each of three alphabets it makes a checker,
// issues a million tickets and checks each one five times, and it does all of that twenty times.
//
// To time other sizes, run it as `year SHORTEST LONGEST TICKETS`.
import damm { Checker }
import random

const alphabets: List<Text> = ["0123456789", "0123456789X", "0123456789AB"]
const rounds = 20
const checks_per_ticket = 5
const tickets_per_slip = 50

type Load { shortest: Int = 5, longest: Int = 11, ticket_count: Int = 1_000_000 }

type Totals {
  making: Duration = 0s,
  issuing: Duration = 0s,
  checking: Duration = 0s,
  valid: Int = 0,
}

fn any_character(alphabet: Str, edit rng: random.Rng) -> u8 { alphabet[rng.below(alphabet.size)] }

fn any_number(alphabet: Str, load: Load, edit rng: random.Rng) -> Text {
  size = rng.between(load.shortest, load.longest)
  bytes = List.filled_by(size, _ => any_character(alphabet, edit rng))
  bytes.into_text() else panic("an alphabet is ASCII")
}

// Changes a character or swaps two neighbours, which now and then leaves the ticket as it was.
fn mistype(edit ticket: Text, alphabet: Str, edit rng: random.Rng) {
  var typed = copy ticket.bytes
  at = rng.below(typed.size)
  if at > 0 and rng.chance(0.5) {
    typed.swap(at - 1, at)
  } else {
    typed[at] = any_character(alphabet, edit rng)
  }

  ticket.clear()
  ticket.add(typed.utf8() else panic("an alphabet is ASCII"))
}

fn run_round(alphabet: Str, numbers: [Text], edit rng: random.Rng, edit totals: Totals) {
  start = Clock.monotonic()
  checker = Checker(alphabet)
  made = Clock.monotonic()
  var tickets = numbers.map(number => checker.issue(number))
  totals.making += made - start
  totals.issuing += Clock.monotonic() - made

  for _ in 0..tickets.size / tickets_per_slip {
    at = rng.below(tickets.size)
    mistype(edit tickets[at], alphabet, edit rng)
  }

  typed = Clock.monotonic()
  var valid = 0
  for _ in 0..checks_per_ticket {
    for ticket in tickets {
      if checker.is_valid(ticket) { valid += 1 }
    }
  }

  totals.checking += Clock.monotonic() - typed
  totals.valid += valid
}

fn main() {
  load = match Env.args().map(arg => arg.to_int() else panic("each argument is a number")) {
    [] => Load {}
    [shortest, longest, ticket_count] => Load { shortest, longest, ticket_count }
    else => panic("give no arguments, or SHORTEST LONGEST TICKETS")
  }

  var rng = random.new(1), totals = Totals {}
  for alphabet in alphabets {
    numbers = List.filled_by(load.ticket_count, _ => any_number(alphabet, load, edit rng))
    for _ in 0..rounds { run_round(alphabet, numbers, edit rng, edit totals) }
  }

  // The times go to the log, so that two builds can be compared by their output.
  Console.print("{totals.valid} checks passed")
  Log.line("making checkers: {totals.making.ms()} ms")
  Log.line("issuing: {totals.issuing.ms()} ms")
  Log.line("checking: {totals.checking.ms()} ms")
}

// Times the search at each size that needs one, and the checking of ten million tickets.
import damm { Checker, find_table }

const ticket_size = 10
const ticket_count = 1_000_000
const rounds = 10

fn time_search(size: damm.SymbolCount) {
  start = Clock.monotonic()
  outcome = {
    _ = find_table(size)
    "found"
  } catch problem {
    "{problem}"
  }

  Console.print("{size} symbols, {(Clock.monotonic() - start).ms()} ms: {outcome}")
}

fn time_checking() {
  checker = Checker("0123456789")
  var tickets = ""
  for number in 0..ticket_count {
    tickets.add(checker.issue((number * 997).zero_pad(ticket_size - 1)))
  }

  start = Clock.monotonic()
  var valid = 0
  for _ in 0..rounds {
    for ticket in tickets.bytes.chunks(ticket_size) { valid += Int(checker.is_valid(ticket)) }
  }

  millions = F64(rounds * ticket_count) / (Clock.monotonic() - start).float_seconds() / 1e6
  Console.print("{valid} valid tickets, at {millions.to_fixed(0)} million a second")
}

fn main() {
  time_checking()
  for size in [6, 10, 12, 14, 18, 26, 126, 128] { time_search(size) }
}

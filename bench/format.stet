// Times reading ten million tickets, and suggesting from 100,000 open ones.
import damm { Checker, Format }

const open_count = 100_000
const rounds = 100

fn time_reading(format: Format, open: [Int], name: Str, left_out: Size) {
  tickets = open.map(serial => copy format.print(serial)[left_out..])
  start = Clock.monotonic()
  var right = 0
  for _ in 0..rounds {
    for at, ticket in tickets { right += Int(format.read(ticket) == open[at]) }
  }

  millions = F64(rounds * open.size) / (Clock.monotonic() - start).float_seconds() / 1e6
  Console.print("  {right} {name} read, at {millions.to_fixed(0)} million a second")
}

fn time_suggesting(format: Format, open: [Int], name: Str, typed: Str) {
  start = Clock.monotonic()
  found = format.suggest(typed, open).size
  Console.print("  {found} suggested for {name}, in {(Clock.monotonic() - start).ms()} ms")
}

fn main() {
  for (alphabet, layout) in [
    ("0123456789", "###-###"),
    ("0123456789", "####-####-####-####"),
    ("0123456789ABCDEFGHIJKLMNOPQRSTUVWXYZ", "##### #####"),
  ] {
    Console.print("{alphabet.size} symbols, {layout}")
    format = Format(Checker(alphabet), layout)
    open = List.filled_by(open_count, i => i * 7_919_000_003 % format.serial_count)
    time_reading(format, open, "tickets", 0)
    small = open.map(serial => serial % (format.serial_count / alphabet.size.pow(2)))
    time_reading(format, small, "tickets without two zeros", 2)

    ticket = format.print(open[1])
    time_suggesting(format, open, "a ticket", ticket)
    time_suggesting(format, open, "short text", ticket.last_bytes(3))
    lowest = List.filled_by(open_count, i => Int(i))
    time_suggesting(format, lowest, "short text, from the lowest serials", ticket.last_bytes(3))
    time_suggesting(format, open, "100 MB of spaces and a ticket", " ".repeat(100_000_000) + ticket)
    time_suggesting(format, open, "100 MB of digits", "7".repeat(100_000_000))
  }
}

// A laundry's front desk: it prints a ticket, and later reads what the clerk types.
import damm { Checker, Format }

fn main() {
  // Make the format once, and keep it.
  format = Format(Checker("0123456789"), "###-###")
  Console.print("Printed ticket {format.print(40721)}, one of {format.serial_count}")

  open = [40771, 40721, 40713, 40725]
  for typed in ["407-213", " 40 72 13", "470-213", "407-214", "4072130", "4O7-213", "555-555"] {
    Console.print("{typed}: {answer(format, typed, open)}")
  }

  // The first is half of a torn 507-000.
  for typed in ["507", "000-507"] { Console.print("{typed}: {answer(format, typed, open)}") }

  // Not every alphabet has a table.
  _ = Checker("ABCDEF") catch problem { Console.print("ABCDEF: {problem}") }
}

fn answer(format: Format, typed: Str, open: [Int]) -> Text {
  reading = format.read_counting_zeros(typed) catch reason {
    // Even one suggestion is only a guess, so the clerk chooses.
    tickets = format.suggest(typed, open).map(meant => format.print(meant))
    if tickets.is_empty() { return "{reason}. Please type it again." }
    return "{reason}. Did you mean {tickets.join(" or ")}?"
  }

  // Short text may be part of another guest's ticket, so the clerk confirms it.
  if reading.zeros_put_back > 0 { return "Does the ticket say {format.print(reading.serial)}?" }

  "serial {reading.serial}"
}

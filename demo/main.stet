// A laundry's front desk: it prints a ticket, and later checks what the clerk types.
import damm { Checker }

fn main() {
  // Make the checker once, and keep it.
  checker = Checker("0123456789")

  ticket = checker.issue("40721")
  Console.print("Printed ticket {ticket}")

  for typed in [ticket, "407913", "470213", "407231", "4O7213"] {
    Console.print("{typed}: {if checker.is_valid(typed) { "ok" } else { "please type it again" }}")
  }

  // Not every alphabet has a table.
  _ = Checker("ABCDEF") catch problem { Console.print("ABCDEF: {problem}") }
}

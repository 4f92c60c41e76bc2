// Gives a format what's too large for the ordinary tests: 100,000 open tickets, and texts and a
// layout of 50 million characters.
import damm { BadLayout, BadTicket, Checker, Format }

const huge = 50_000_000

fn refusal(format: Format, typed: Str) -> BadTicket? {
  _ = format.read(typed) catch reason { return reason }
  none
}

fn main() {
  checker = Checker("0123456789")
  format = Format(checker, "###-###")
  open = List.filled_by(100_000, i => 99_999 - i)
  if format.suggest("407-214", open) != [4721, 30721, 40121, 40721, 40725, 40771, 47721] {
    panic("seven tickets should be suggested")
  }

  spaced = Format(checker, "###" + " ".repeat(huge) + "###").print(40721)
  if format.read(spaced) != 40721 { panic("the long ticket should be read") }
  if not format.suggest(spaced, open).has(40721) { panic("the long ticket should be suggested") }
  if refusal(format, spaced + "é") != BadTicket.not_in_alphabet(huge + 6) {
    panic("the foreign character should be found")
  }

  if format.read("4" + " ".repeat(huge) + "079") != 407 { panic("the short ticket should be read") }

  short = "7" + " ".repeat(huge) + "8"
  if refusal(format, short) != BadTicket.wrong_length(2, 6) { panic("the break should be found") }
  if format.suggest(short, open) != [7, 71, 78] { panic("the short ticket should be suggested") }
  if format.suggest("79", open) != [7, 8, 57, 70, 79, 407, 3007, 20007] {
    panic("the slip in the short ticket should be tried with and without its zeros")
  }

  nines = "9".repeat(huge)
  if refusal(format, nines) != BadTicket.wrong_length(huge, 6) {
    panic("the nines should be counted")
  }

  if not format.suggest(nines, open).is_empty() { panic("the nines should suggest nothing") }

  _ = Format(checker, "#".repeat(huge)) catch problem {
    if problem == BadLayout.wrong_length(huge) { return }
  }

  panic("the #s should be counted")
}

// Makes a checker for every size of alphabet at the default work limit, which takes about a minute.
// The search isn't proved never to panic, so run this after changing it:
//   stet build slow/every_size.stet -o tmp/every_size && tmp/every_size
import damm { Checker, NoTable, default_work_limit }

fn expected(size: Size) -> Text {
  if size is 2 | 6 { return "{NoTable.impossible(size)}" }
  if size % 4 == 2 and size >= 18 { return "{NoTable.out_of_effort(size, default_work_limit)}" }
  "found"
}

fn main() {
  for size in 1..=128 {
    alphabet = List.filled_by(size, code => u8(code)).into_text() else panic("ASCII is UTF-8")
    outcome = {
      _ = Checker(alphabet)
      "found"
    } catch problem {
      "{problem}"
    }

    if outcome != expected(size) { panic("{size} symbols should give: {expected(size)}") }
  }

  Console.print("Every size gives what the README says.")
}

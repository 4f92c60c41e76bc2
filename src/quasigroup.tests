import ./plain
import ./samples { published_rows }

fn is_accepted(rows: [List<Int>]) -> Bool {
  _ = Table.from_rows(rows) catch _ { return false }
  true
}

fn is_accepted_as_weak(rows: [List<Int>]) -> Bool {
  _ = Table.from_weak_rows(rows) catch _ { return false }
  true
}

test "a totally anti-symmetric quasigroup is accepted as it is" {
  rows: List<List<Int>> = [[0, 1, 2], [2, 0, 1], [1, 2, 0]]
  expect Table.from_rows(rows).rows == rows
  expect Table.from_rows([[0]]).size() == 1
}

test "the published table is accepted only as a weak one" {
  expect Table.from_weak_rows(published_rows).rows == published_rows
  expect Table.from_rows(published_rows) fails :commutes(_, _)
}

test "a refusal says where the flaw is" {
  expect Table.from_rows([]) fails :bad_size(0)
  expect Table.from_rows(List.filled(129, List.filled(129, 0))) fails :bad_size(129)
  expect Table.from_rows([[0, 1], [1]]) fails :not_square(1)
  expect Table.from_rows([[0, 1], [each(-1, 2), 0]]) fails :out_of_range(1, 0)
  expect Table.from_rows([[0, 0], [1, 1]]) fails :repeat_in_row(0)
  expect Table.from_rows([[0, 1], [0, 1]]) fails :repeat_in_column(0)
  expect Table.from_rows([[0, 1, 2], [1, 2, 0], [2, 0, 1]]) fails :misses_swap(0, 1, 0)
}

test "every table of three symbols is judged as the definitions say" {
  var accepted = 0
  for code in 0..3.pow(9) {
    rows = List.filled_by(3, x => List.filled_by(3, y => code / 3.pow(3 * x + y) % 3))
    expect is_accepted(rows) == plain.is_totally_anti_symmetric(rows)
    expect is_accepted_as_weak(rows) == plain.is_weakly_anti_symmetric(rows)
    accepted += Int(is_accepted(rows))
  }

  // They are 2x + y + c, modulo 3, for each c.
  expect accepted == 3
}

test "the published table with two rows exchanged is judged as the definitions say" {
  var rows = copy published_rows
  rows.swap(each(0..10), each(0..10))
  expect is_accepted_as_weak(rows) == plain.is_weakly_anti_symmetric(rows)
}

test "any rows at all are judged as the definitions say" (rows: List<List<Int>>) {
  expect is_accepted(rows) == plain.is_totally_anti_symmetric(rows)
}

test "a flaw's message says where it is" {
  expect "{Flaw.bad_size(0)}" == "a table has from 1 to 128 rows, and this one has 0"
  expect "{Flaw.not_square(1)}" == "row 1 doesn't have as many entries as the table has rows"
  expect "{Flaw.out_of_range(1, 2)}" == "the entry in row 1, column 2 isn't a row's number"
  expect "{Flaw.repeat_in_row(0)}" == "row 0 repeats an entry"
  expect "{Flaw.repeat_in_column(0)}" == "column 0 repeats an entry"
  expect "{Flaw.misses_swap(0, 2, 1)}" == "from row 0, the table misses a swap of 2 and 1"
}

import ./plain
import ./quasigroup { Table, max_size }

test "there's a formula for every size that isn't twice an odd number" {
  set_time_limit(120s)
  for size in 1..=max_size {
    rows = candidate(size)
    expect (rows is none) == (size % 4 == 2)
    if rows is some(found) { expect Table.from_rows(found).size() == size }
  }
}

test "the formulas meet the definitions" {
  expect candidate(each(1, 3, 4, 8, 9, 12, 16, 36)) is some(rows)
    and plain.is_totally_anti_symmetric(rows)
}

expect candidate(3) is some(rows) and rows == [[0, 1, 2], [2, 0, 1], [1, 2, 0]]

expect candidate(4) is some(rows)
  and rows == [[0, 1, 2, 3], [2, 3, 0, 1], [3, 2, 1, 0], [1, 0, 3, 2]]

test "a table's rows can be saved, and give the same tickets when they're loaded" {
  rows = find_table(10).rows
  loaded = Checker.with_table("0123456789", Table.from_rows(rows))
  expect loaded.issue("40721") == Checker("0123456789").issue("40721")
}

expect find_table(10, work_limit: 1) fails :out_of_effort(10, 1)
expect find_table(6, work_limit: 0) fails :impossible(6)

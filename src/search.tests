import ./plain
import ./quasigroup { max_size }

test "every size up to 17 gets a table, apart from two and six" {
  set_time_limit(120s)
  size = each(1, 3, 4, 5, 7, 8, 9, 10, 11, 12, 13, 14, 15, 16, 17)
  rows = find_table(size, default_work_limit).rows
  expect rows.size == size and plain.is_totally_anti_symmetric(rows)
}

test "two and six are impossible, whatever the limit" {
  size = each(2, 6)
  expect find_table(size, each(0, 1, default_work_limit)) fails NoTable.impossible(size)
}

test "a search that reaches its limit doesn't say that the table is impossible" {
  size = 4 * each(2..32) + 2  // 10, 14… 126, which are all the sizes that are searched for.
  work_limit = each(0, 1, 10_000)
  expect find_table(size, work_limit) fails NoTable.out_of_effort(size, work_limit)
}

test "a formula needs no work" {
  size = each(1, 3, 4, 12, 36)
  expect find_table(size, 0).size() == size
}

test "the limit doesn't change which table is found" {
  set_time_limit(120s)
  (size, work_limit) = each((10, 50_000), (10, 1 << 56), (14, 1 << 56))
  expect find_table(size, work_limit).rows == find_table(size, default_work_limit).rows
}

// If a search needed more, a caller who had set a limit could no longer check their tickets.
test "the least limit that finds a table never changes, and it finds the same one" {
  set_time_limit(120s)
  (size, needed) = each((10, 49_670), (14, 8_707_034))
  expect find_table(size, needed).rows == find_table(size, default_work_limit).rows
  expect find_table(size, needed - 1) fails NoTable.out_of_effort(size, needed - 1)
}

test "the search for ten symbols needs the same work as if it ran at each call" {
  var work_left: Size = default_work_limit
  expect backtrack.run(10, :rotation, edit work_left) is :found(rows)
    and find_table(10, default_work_limit - work_left).rows == rows

  too_little = default_work_limit - work_left - 1
  expect find_table(10, too_little) fails NoTable.out_of_effort(10, too_little)
}

test "the two failures read differently" {
  expect "{NoTable.impossible(6)}" == "no table exists for 6 symbols, so add or remove one"
  expect "{NoTable.out_of_effort(18, 5)}"
    == "a table exists for 18 symbols, but none was found within a work_limit of 5"
}

// If one of the next two tests fails, mend the code: the change would void tickets that are
// printed.
test "the table for ten symbols never changes" {
  expect find_table(10, default_work_limit).rows == [
    [0, 1, 2, 3, 4, 5, 6, 7, 8, 9],
    [2, 6, 0, 4, 1, 7, 9, 5, 3, 8],
    [3, 9, 7, 0, 5, 2, 8, 1, 6, 4],
    [4, 5, 1, 8, 0, 6, 3, 9, 2, 7],
    [5, 8, 6, 2, 9, 0, 7, 4, 1, 3],
    [6, 4, 9, 7, 3, 1, 0, 8, 5, 2],
    [7, 3, 5, 1, 8, 4, 2, 0, 9, 6],
    [8, 7, 4, 6, 2, 9, 5, 3, 0, 1],
    [9, 2, 8, 5, 7, 3, 1, 6, 4, 0],
    [1, 0, 3, 9, 6, 8, 4, 2, 7, 5],
  ]
}

test "the other tables never change" {
  set_time_limit(120s)
  var hash = u64(0)
  for size in 1..=max_size {
    if size % 4 == 2 and size != 14 { continue }
    for row in find_table(size, default_work_limit).rows {
      for entry in row { hash = hash *% 1_000_003 +% u64(entry) }
    }
  }

  expect hash == 3734965626647006052
}

test "a table's rows can be saved, and give the same tickets when they're loaded" {
  rows = find_table(10).rows
  loaded = Checker.with_table("0123456789", Table.from_rows(rows))
  expect loaded.issue("40721") == Checker("0123456789").issue("40721")
}

expect find_table(10, work_limit: 1) fails :out_of_effort(10, 1)
expect find_table(6, work_limit: 0) fails :impossible(6)

// If this fails, mend the code: the change would void tickets that are printed.
test "a number always gets the same ticket" {
  (alphabet, ticket) = each(
    ("0123456789", "908172635441"),
    ("9876543210", "407216"),
    ("0123456789X", "40721X99"),
    ("0123456789AB", "B40721A8"),
    ("0123456789ABCDEF", "C0FFEEE"),
    ("0123456789ABCDEFGHIJKLMNOPQRSTUVWXYZ", "ROOM417F"),
  )

  expect Checker(alphabet).issue(ticket.first_bytes(ticket.size - 1)) == ticket
}

// Fourteen symbols need more work than any other size that the default limit reaches.
test "fourteen symbols get a checker when no limit is given" {
  set_time_limit(120s)
  expect Checker("0123456789ABCD").issue("9081726354412345") == "9081726354412345B"
}

test "the slips that the README warns of are missed" {
  expect Checker("0123456789").is_valid(each("407213", "0407213", "4072130"))
  expect Checker("0123456789X").is_valid(each("41172X", "42272X", "472X", "40721X", "70421X"))
}

test "a format catches an extra zero, and misses the other slips that the README warns of" {
  format = Format(Checker("0123456789X"), "######")
  expect format.read("040721X") fails BadTicket.wrong_length(7, 6)
  expect format.read("472X") == format.read("00472X")
  expect format.read("41172X") != format.read("42272X")
  expect format.read("40721X") != format.read("70421X")
}

test "a format misses an extra zero at the end of short text, as the README warns" {
  format = Format(Checker("0123456789"), "###-###")
  expect format.read("78") == 7 and format.read("780") == 78
}

test "two short tickets are read as a third where the README warns that they are" {
  format = Format(Checker("0123456789"), "###-###")
  expect format.read("120") == 12 and format.read("135") == 13
  expect format.read_counting_zeros("120 135") == Reading { serial: 12013, zeros_put_back: 0 }
  expect format.read_counting_zeros("7878") == Reading { serial: 787, zeros_put_back: 2 }
}

test "a wide layout misreads more added digits, as the README warns" {
  checker = Checker("0123456789")
  expect Format(checker, "###-###").read("40790") fails BadTicket.wrong_length(5, 6)
  expect Format(checker, "####-####-####-####").read("40790") == 4079
}

test "printed tickets are still read after two or more #s are added at the left" {
  checker = Checker(each("0123456789", "0123456789X", "0123456789AB"))
  narrow = Format(checker, "###-###")
  wide = Format(checker, each("#####-###", "##-###-###", "######-###"))
  for serial in 0..narrow.serial_count by 7 { expect wide.read(narrow.print(serial)) == serial }
}

test "printed tickets aren't read after just one # is added, or the dash is moved" {
  wide = Format(Checker("0123456789"), each("####-###", "###-####", "####-####"))
  expect wide.read("407-213") fails BadTicket.wrong_length(6, wide.length)
}

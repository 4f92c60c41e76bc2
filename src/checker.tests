import random
import ./plain
import ./samples { all_ascii, digits, hex, published, where_zeros_matter }

fn spell(alphabet: Str, picks: [u8]) -> Text {
  picks.map(pick => "{Char(alphabet[Int(pick) % alphabet.size])}").join("")
}

fn all_bytes() -> List<u8> { List.filled_by(256, byte => u8(byte)) }

fn expect_slips_are_caught(checker: Checker, ticket: [u8], wrong_bytes: [u8]) {
  for at in 0..ticket.size { expect_slips_are_caught_at(at, checker, ticket, wrong_bytes) }
}

fn expect_slips_are_caught_at(at: Size, checker: Checker, ticket: [u8], wrong_bytes: [u8]) {
  expect checker.is_valid(ticket)
  var typed = copy ticket
  for wrong in wrong_bytes {
    typed[at] = wrong
    expect checker.is_valid(typed) == (wrong == ticket[at])
  }

  if at > 0 {
    (typed[at - 1], typed[at]) = (ticket[at], ticket[at - 1])
    expect checker.is_valid(typed) == (ticket[at - 1] == ticket[at])
  }
}

test "the published table gives the published answer" {
  checker = published()
  expect checker.check_character("572") == '4'
  expect checker.issue("572") == "5724"
  expect checker.is_valid("5724") and not checker.is_valid("5727")
}

test "every slip is caught in every number of up to three characters" {
  set_time_limit(120s)
  alphabet = each("x", "abc", "ACGT", "01234", "3kx9-Pq", "01234567", digits, "0123456789AB")
  checker = Checker(alphabet)
  for size in 0..=3 {
    for code in 0..alphabet.size.pow(size) {
      picks = List.filled_by(size, at => u8(code / alphabet.size.pow(at) % alphabet.size))
      expect_slips_are_caught(checker, checker.issue(spell(alphabet, picks)), alphabet)
    }
  }
}

// Each input is checked 256 times, so it's kept short. test/full_size.stet has a long ticket.
type ShortPicks = List<u8> where it.size <= 64

test "a slip is caught anywhere in a number, whatever byte is typed" (picks: ShortPicks, at: u16) {
  checker = each(published(), Checker(digits), Checker(hex))
  ticket = checker.issue(spell(checker.alphabet, picks))
  expect_slips_are_caught_at(Int(at) % ticket.size, checker, ticket, all_bytes())
}

test "the largest alphabet works" {
  checker = Checker(all_ascii())
  ticket = checker.issue(all_ascii())
  expect_slips_are_caught(checker, ticket, all_bytes())
}

test "checking agrees with a plain fold" (picks: List<u8>, bytes: List<u8>) {
  checker = Checker(each("abc", "9876543210"))
  for ticket in [bytes, spell(checker.alphabet, picks).into_bytes()] {
    expect checker.is_valid(ticket) == plain.is_valid(checker.alphabet, checker.table.rows, ticket)
  }
}

// The last alphabets have the highest and lowest ASCII bytes.
fn any_checker() -> Checker {
  match each(0..4) {
    0 => published()
    1 => where_zeros_matter("abc")
    2 => Checker(each(digits, "0123456789X", "0123456789AB"))
    else => Checker(all_ascii().last_bytes(1) + all_ascii().first_bytes(each(0, 3, 14, 15, 16, 35)))
  }
}

fn expect_plain_answers(checker: Checker, bytes: [u8]) {
  (alphabet, rows) = (checker.alphabet.bytes, checker.table.rows)
  expect checker.is_valid(bytes) == plain.is_valid(alphabet, rows, bytes)

  if plain.check_character(alphabet, rows, bytes) is some(last) {
    ticket = concat([bytes, [last]])
    expect checker.check_character(bytes) == Char(last)
    expect checker.issue(bytes.utf8_lossy()).bytes == ticket
    expect checker.is_valid(ticket)
  } else {
    at = bytes.find_where(byte => not alphabet.has(byte)) else panic("some byte is foreign")
    expect checker.check_character(bytes) fails NotInAlphabet { at }
    expect checker.issue(bytes.utf8_lossy()) fails NotInAlphabet { at }
  }
}

test "every length gets the plain answers, with or without a foreign byte at any place" {
  set_time_limit(120s)
  checker = any_checker()
  var rng = random.new(1)
  for size in 0..=20 {
    for _ in 0..20 {
      expect_plain_answers(checker, spell(checker.alphabet, rng.bytes(size)))
    }

    for at in 0..size {
      var bytes = spell(checker.alphabet, rng.bytes(size)).into_bytes()
      for foreign in [u8(0), '/', 128, 255] {
        bytes[at] = foreign
        expect_plain_answers(checker, bytes)
      }
    }
  }
}

test "generated numbers get the plain answers" (picks: ShortPicks, at: u8, typed: u8?) {
  checker = any_checker()
  var bytes = spell(checker.alphabet, picks).into_bytes()
  if typed is some(byte) and at < bytes.size { bytes[at] = byte }
  expect_plain_answers(checker, bytes)
}

test "a table works even if 0·0 isn't 0" {
  checker = where_zeros_matter("abc")
  expect checker.issue("") == "c"
  expect_slips_are_caught(checker, checker.issue("abca"), "abc")
}

test "an empty ticket, or one with a foreign character, isn't valid" {
  expect not published().is_valid(each("", " 5724", "5724\n", "57-24", "５724"))
}

test "a number with a foreign character gets no ticket" {
  checker = Checker(digits)
  expect checker.issue("12-3-") fails NotInAlphabet { at: 2 }
  expect checker.check_character("é1") fails NotInAlphabet { at: 0 }
}

test "a bad alphabet is refused before any search" {
  expect Checker("") fails BadAlphabet.empty
  expect Checker("abcdé") fails BadAlphabet.not_ascii(4)
  expect Checker("aa") fails BadAlphabet.repeated(1)
  expect Checker(all_ascii() + "a") fails BadAlphabet.repeated(128)
  expect Checker.with_table("aba", find_table(3, 0)) fails :repeated(2)
  expect Checker.with_table("abcd", find_table(3, 0)) fails :wrong_size(4, 3)
}

test "an alphabet with no table says why" {
  expect Checker("01") fails NoTable.impossible(2)
  expect Checker("ABCDEF") fails NoTable.impossible(6)
  expect Checker(digits, work_limit: 100) fails NoTable.out_of_effort(10, 100)
}

test "a refusal's message says what to mend" {
  expect "{BadAlphabet.empty}" == "the alphabet is empty"
  expect "{BadAlphabet.not_ascii(4)}" == "the alphabet's character at byte 4 isn't ASCII"
  expect "{BadAlphabet.repeated(3)}" == "the alphabet's character at byte 3 repeats an earlier one"
  expect "{BadAlphabet.wrong_size(4, 3)}" == "the alphabet has 4 symbols, but the table is for 3"
  expect "{NotInAlphabet { at: 2 }}" == "the character at byte 2 isn't in the alphabet"
}

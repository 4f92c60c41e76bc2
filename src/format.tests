import random
import ./plain
import ./samples { all_ascii, digits, hex, published, where_zeros_matter }

fn format_of(alphabet: Str, layout: Str) -> Format { Format(Checker(alphabet), layout) }

test "a format says how many serials it holds" {
  expect format_of(digits, "###-###").serial_count == 100_000
  expect format_of(digits, " -#--# ").serial_count == 10
  expect format_of(digits, "#".repeat(16)).serial_count == 1_000_000_000_000_000
  expect format_of(hex, "#".repeat(13)).serial_count == 1 << 48
  expect format_of(all_ascii(), "#".repeat(8)).serial_count == 1 << 49
  expect format_of("x", "#".repeat(16)).serial_count == 1
  expect format_of("0123456789-", "### ###").serial_count == 161_051
}

test "a bad layout is refused" {
  expect format_of(digits, "H###") fails BadLayout.unknown_character(0)
  expect format_of(digits, each("##\t#", "##é#", "##0#")) fails BadLayout.unknown_character(2)
  expect format_of("0123456789-", "###-###") fails BadLayout.separator_in_alphabet(3)
  expect format_of("0123456789 ", "#-# #") fails BadLayout.separator_in_alphabet(3)
  expect format_of(digits, "") fails BadLayout.wrong_length(0)
  expect format_of(digits, "#") fails BadLayout.wrong_length(1)
  expect format_of(digits, "#".repeat(17)) fails BadLayout.wrong_length(17)
  expect format_of(hex, "#".repeat(14)) fails BadLayout.too_many_serials

  // This count wouldn't fit in an Int.
  expect format_of(all_ascii(), "#".repeat(16)) fails BadLayout.too_many_serials
}

test "a layout with several faults is refused for the first that applies" {
  expect format_of(hex, "#".repeat(17) + "H") fails BadLayout.unknown_character(17)
  expect format_of("0123456789-", "#-H") fails BadLayout.separator_in_alphabet(1)
  expect format_of(hex, "#".repeat(17)) fails BadLayout.wrong_length(17)
}

test "a refused layout's message says what to mend" {
  (problem, message) = each(
    (
      BadLayout.unknown_character(0),
      "the layout's character at position 0 isn't #, a space or a dash",
    ),
    (
      BadLayout.separator_in_alphabet(3),
      "the layout's space or dash at position 3 is in the alphabet",
    ),
    (BadLayout.wrong_length(17), "a layout has from 2 to 16 #s, and this one has 17"),
    (BadLayout.too_many_serials, "the layout would hold more than 10^15 serials"),
  )

  expect "{problem}" == message
}

fn desk() -> Format { format_of(digits, "###-###") }

// If this fails, mend the code: the change would void tickets that are printed.
test "a serial is printed in the layout, with its check character" {
  (alphabet, layout, serial, ticket) = each(
    (digits, "###-###", 40721, "407-213"),
    (digits, "###-###", 7, "000-078"),
    (digits, "###-###", 0, "000-000"),
    (digits, "###-###", 99999, "999-994"),
    (digits, "- #####--# ", 40721, "- 40721--3 "),
    (digits, "################", 999_999_999_999_999, "9999999999999998"),
    (hex, "## ###", 48879, "BE EF7"),
    ("abAB", "####", 27, "bABb"),
    ("x", "#-#", 0, "x-x"),
  )

  expect format_of(alphabet, layout).print(serial) == ticket
}

test "a # in the layout is a place for a character, even if the alphabet has #" {
  format = format_of("01#", "##-##")
  expect format.serial_count == 27

  (serial, ticket) = each((5, "01-#1"), (26, "##-##"))
  expect format.print(serial) == ticket and format.read(ticket) == serial
}

test "a serial that's negative or doesn't fit is refused" {
  serial = each(100_000, -1, Int.max_value(), Int.min_value())
  expect desk().print(serial) fails BadSerial { serial, serial_count: 100_000 }
}

expect "{BadSerial { serial: -1, serial_count: 100_000 }}" == "serial -1 isn't from 0 to 99999"

test "a ticket is read, whatever is skipped in it" {
  expect desk().read(each("407-213", "407213", " 40 72 13\r\n", "\t4-0--7213-")) == 40721
  expect desk().read("123-456") == 12345
  expect format_of(digits, "#".repeat(16)).read("9999999999999998") == 999_999_999_999_999
}

test "a refused ticket gets the first reason that applies" {
  (typed, reason) = each(
    ("4072130", BadTicket.wrong_length(7, 6)),
    ("0407213", BadTicket.wrong_length(7, 6)),
    ("40721", BadTicket.wrong_check_character),
    ("", BadTicket.wrong_length(0, 6)),
    ("9999999999-9999999999-9999999999", BadTicket.wrong_length(30, 6)),
    ("470-213", BadTicket.wrong_check_character),
    ("4O7-21", BadTicket.not_in_alphabet(1)),
    ("40-7é213", BadTicket.not_in_alphabet(4)),
    ("407–213", BadTicket.not_in_alphabet(3)),
    ("9999999999-9999999999?!", BadTicket.not_in_alphabet(21)),
  )

  expect desk().read(typed) fails reason
}

test "leading zeros may be left out" {
  expect desk().read(each("78", "078", "0-078", "000-078")) == 7
  expect desk().read("4079") == 407
  expect desk().read("120") == 12
  expect desk().read("00") == 0
  expect format_of(digits, "####-####-####-####").read("407213") == 40721
  expect format_of(hex, "## ###").read("be5") == 190
}

test "half a ticket can be told from a whole one, by the zeros that were put back" {
  (typed, serial, zeros_put_back) = each(
    ("507", 50, 3),
    ("000-507", 50, 0),
    ("507-000", 50700, 0),
    ("78", 7, 4),
    ("0-078", 7, 2),
    ("00-000", 0, 1),
  )

  expect desk().read_counting_zeros(typed) == Reading { serial, zeros_put_back }
  expect desk().read(typed) == serial
}

test "text is refused for the same reason when its zeros are counted" {
  (typed, reason) =
    each(("79", BadTicket.wrong_check_character), ("40713", BadTicket.wrong_length(5, 6)))

  expect desk().read_counting_zeros(typed) fails reason
  expect desk().read(typed) fails reason
}

test "zero is the alphabet's first character" {
  format = format_of("ABCDEFGHJKLM", "###-###")
  expect format.print(14) == "AAA-BCB"
  expect format.read("bcb") == 14
  expect format.read("0BCB") fails :not_in_alphabet(0)
}

test "refused short text gets the first reason that applies" {
  (typed, reason) = each(
    ("79", BadTicket.wrong_check_character),
    ("87", BadTicket.wrong_check_character),
    ("-7O8", BadTicket.not_in_alphabet(2)),
    ("O", BadTicket.not_in_alphabet(0)),
    ("8", BadTicket.wrong_length(1, 6)),
    ("0", BadTicket.wrong_length(1, 6)),
    ("0000078", BadTicket.wrong_length(7, 6)),
  )

  expect desk().read(typed) fails reason
}

test "two numbers aren't read as a third" {
  typed = each("78 78", "12-34", "280-1", "0-0-78", "78\n78", "78\r\n78\r\n")
  expect desk().read(typed) fails :wrong_length(4, 6)
  expect format_of(digits, "####-####-####-####").read("407213 407213") fails :wrong_length(12, 16)
}

test "short text with a break that the layout doesn't have is refused for its length" {
  (typed, reason) = each(
    (" 7 8", BadTicket.wrong_length(2, 6)),
    ("7 9", BadTicket.wrong_length(2, 6)),
    ("000-00", BadTicket.wrong_length(5, 6)),
    ("7 O8", BadTicket.not_in_alphabet(2)),
  )

  expect desk().read(typed) fails reason
  expect format_of(digits, "######").read("4-079") fails :wrong_length(4, 6)
  expect format_of("ABCDEFGHJKLM", "###-###").read("b-cb") fails :wrong_length(3, 6)
}

test "short text may have the layout's breaks, counting from the right" {
  expect desk().read(each("4079", "4-079", "4 079", "4 - 079")) == 407
  expect desk().read(each("-78-", " 78\r\n")) == 7
  expect desk().read("4-078") fails :wrong_check_character

  (alphabet, layout, typed, serial, zeros_put_back) = each(
    (digits, "####-####-####-####", "40-7213", 40721, 10),
    (digits, "#####-###", "407-213", 40721, 2),
    ("ABCDEFGHJKLM", "###-###", "a-bcb", 14, 2),
  )

  expect format_of(alphabet, layout).read_counting_zeros(typed)
    == Reading { serial, zeros_put_back }
}

test "short text may have any of a layout's several breaks, and no other" {
  eight = format_of(digits, "##-###-###")
  expect eight.print(40721) == "00-407-213"
  expect eight.read_counting_zeros("407-213") == Reading { serial: 40721, zeros_put_back: 2 }
  expect eight.read("0-407-213") fails :wrong_length(7, 8)  // This is one zero short.
  expect eight.read("40-72-13") fails :wrong_length(6, 8)

  sixteen = format_of(digits, "####-####-####-####")
  expect sixteen.read_counting_zeros(each("9081-7263-5441", "9081 72635441"))
    == Reading { serial: 90_817_263_544, zeros_put_back: 4 }
  expect sixteen.read("908-17263-5441") fails :wrong_length(12, 16)
}

test "short text is read by the same rules with the published table" {
  format = Format(published(), "###-###")
  expect format.print(572) == "005-724"
  expect format.read_counting_zeros("5-724") == Reading { serial: 572, zeros_put_back: 2 }
  expect format.read("57-24") fails :wrong_length(4, 6)
  expect format.read("524") fails :wrong_check_character
}

test "short text is checked with its zeros put back, even if 0·0 isn't 0" {
  format = Format(where_zeros_matter("012"), "#####")
  expect format.print(0) == "00002"
  expect format.read_counting_zeros("02") == Reading { serial: 0, zeros_put_back: 3 }
}

test "with two #s, no text is short" {
  format = format_of(digits, "##")
  expect format.read_counting_zeros("7 8") == Reading { serial: 7, zeros_put_back: 0 }
  expect format.read("8") fails :wrong_length(1, 2)
}

test "text of the full length may have breaks anywhere" {
  (typed, serial) = each((" 40 72 13", 40721), ("120 135", 12013))
  expect desk().read_counting_zeros(typed) == Reading { serial, zeros_put_back: 0 }
}

test "one zero isn't put back if the text may be another ticket with a character dropped" {
  // This is 407-213 without its 2.
  expect desk().read("040-713") == 4071
  expect desk().read(each("407-13", "40713", "40-713")) fails :wrong_length(5, 6)

  // This is 000-780 without its last 0.
  expect desk().read(each("000-78", "00078", "00-078")) fails :wrong_length(5, 6)

  // No other ticket has five zeros.
  expect desk().read("00000") == 0
}

test "a letter is read in its other case, unless the alphabet has it" {
  expect format_of(hex, "## ###").read(each("BE EF7", "be-ef7")) == 48879
  expect format_of("0123456789abcdef", "## ###").read("BE ef7") == 48879
  expect format_of("abAB", "####").read("bABb") == 27
  expect format_of("abAB", "####").read("BABb") fails :wrong_check_character

  // These differ from the alphabet's characters as two cases do, but they aren't letters.
  expect format_of("@[0", "##").read(each("``", "\{\{")) fails :not_in_alphabet(0)
}

test "what's in the alphabet isn't skipped" {
  format = format_of("0123456789-", "### ###")
  expect format.print(10).starts_with("000 0-")
  expect format.read(format.print(10)) == 10
  expect format.read(format.print(10) + "-") fails :wrong_length(7, 6)
}

test "a no-break space isn't skipped, and a combining accent is a character of its own" {
  expect desk().read("407\u{A0}213") fails :not_in_alphabet(3)
  expect desk().read("407-2e\u{301}3") fails :not_in_alphabet(5)
}

test "a refused ticket's message says what's wrong" {
  expect "{BadTicket.not_in_alphabet(1)}"
    == "the character at position 1, counting from 0, isn't in the alphabet"
  expect "{BadTicket.wrong_length(7, 6)}" == "a ticket has 6 characters, and this one has 7"
  expect "{BadTicket.wrong_check_character}" == "the check character doesn't match"
}

test "the open tickets within one slip are suggested" {
  (typed, serials): (Str, List<Int>) = each(
    ("470-213", [40721]),
    ("407-2é3", [40721]),
    ("407-213", [40721]),
    ("407-214", [40721, 40725, 40771]),
    ("407-231", [40703, 40720, 40721, 40723, 40732]),
    ("40713", [40713, 40715, 40721]),
    ("4072130", [40713, 40721]),
    ("407🧺213", [40721]),
    ("123-456", []),
    ("40721300", []),
    ("407-éé3", []),
    ("", []),
  )

  expect desk().suggest(typed, List.filled_by(100, i => 40700 + i)) == serials
}

test "short text suggests what it's near, with or without the zeros" {
  (typed, serials): (Str, List<Int>) = each(
    ("780", [7, 78]),
    ("78", [7, 71, 78]),
    ("7 8", [7, 71, 78]),
    ("79", [7, 8, 57, 70, 79]),
    ("87", [6, 7, 8, 28, 87]),
    ("7é", [7]),
    ("8", []),
  )

  expect desk().suggest(typed, List.filled_by(100, i => Int(i))) == serials
  expect desk().suggest("79", [70, 7, 12, 40721, 7]) == [7, 70]
  expect format_of("ABCDEFGHJKLM", "###-###").suggest("bb", [14]) == [14]
}

test "short text with a character dropped or added suggests the right serial" {
  open = List.filled_by(1000, i => Int(i))
  expect desk().suggest("409", open) == [40, 41, 70, 407, 409, 460, 840]
  expect desk().suggest("40779", open) == [407]
}

test "short text suggests whatever its breaks, and nothing that's two slips away" {
  (typed, serials): (Str, List<Int>) =
    each(("12-34", [1203]), ("4é079", [407]), ("280-1", []), ("407133", []))

  expect desk().suggest(typed, [1203, 407, 4071, 28000, 407]) == serials
}

test "text that's one short suggests both ways, and each serial once" {
  // 040-713 matches both ways. 040-729 matches only with the zero, and 407-213 only without.
  expect desk().suggest("40713", [40721, 4072, 4071]) == [4071, 40721]
  expect desk().suggest("40721", [40721, 4072, 4071]) == [4072, 40721]
}

test "refused short text suggests its serial with the published table too" {
  format = Format(published(), "###-###")
  expect format.suggest(each("57-24", "524"), [572]) == [572]
}

test "at least two of a ticket's characters remain when its zeros are left out" {
  format = Format(where_zeros_matter("012"), "#####")

  // Serial 0's ticket is 00002. "12" is one slip from "02", but "21" is only one slip from "2".
  expect format.suggest("12", [0]) == [0]
  expect format.suggest(each("21", "2"), [0]).is_empty()
}

test "with two #s, one character suggests each ticket that has it" {
  expect format_of(digits, "##").suggest("8", List.filled_by(10, i => Int(i))) == [7, 8]
}

test "a no-break space is one slip, and a letter with a combining accent is two" {
  expect desk().suggest("407\u{A0}213", [40721]) == [40721]
  expect desk().suggest("407-2e\u{301}3", [40721]).is_empty()
}

test "open serials may be in any order, repeat, or not fit" {
  expect desk().suggest("407-214", [40771, -1, 40721, 140721, 40721]) == [40721, 40771]
  expect desk().suggest("000-000", [Int.min_value(), 100_000, Int.max_value()]).is_empty()
  expect desk().suggest("407-214", []).is_empty()
}

test "suggesting skips and changes case as reading does" {
  expect format_of(hex, "## ###").suggest("\teb-ef7\r\n", [48879]) == [48879]
  expect format_of("abAB", "####").suggest("BABB", [27]).is_empty()
}

// A test that calls this runs once with each of these formats.
fn any_format() -> Format {
  match each(0..8) {
    0 => desk()
    1 => format_of(digits, "####-####-####-####")
    2 => format_of(hex, "- ## ### ")
    3 => format_of("abAB-\tc", "## ##")
    4 => format_of("x", "#-##")
    5 => format_of(all_ascii(), "########")
    6 => Format(where_zeros_matter("a#Z"), "##")
    else => Format(published(), "## ##")
  }
}

fn Format.model(self) -> plain.Format {
  plain.Format { alphabet: @checker.alphabet, rows: @checker.table.rows, layout: @layout }
}

// Reads the text in both ways, which have to agree.
fn Format.outcome(self, typed: Str) -> plain.Outcome {
  counted = @read_counting_zeros(typed) catch reason {
    expect @read(typed) fails reason
    return match reason {
      :not_in_alphabet(at) => :foreign_at(at)
      :wrong_length(found, wanted) => :length(found, wanted)
      :wrong_check_character => :mismatch
    }
  }

  expect @read(typed) == counted.serial
  :serial(counted.serial, counted.zeros_put_back)
}

fn expect_plain_answers(format: Format, typed: Str, open: [Int]) {
  model = format.model()
  expect format.outcome(typed) == model.read(typed)
  expect format.suggest(typed, open) == model.suggest(typed, open)
}

// Returns a serial that has a generated number of places, so that its ticket often has leading
// zeros.
fn small_serial(format: Format, number: Int, places: u8) -> Int {
  number.floor_mod(format.checker.alphabet.size.pow(Int(places) % format.length))
}

// Returns the printed ticket without the layout's spaces and dashes.
fn bare_ticket(format: Format, serial: Int) -> Text {
  var bare = ""
  for at, byte in format.print(serial).bytes {
    if format.layout[at] == '#' { bare.push(Ascii(byte)) }
  }

  bare
}

test "every serial of the desk's format reads back" {
  format = desk()
  for serial in 0..100_000 { expect format.read(format.print(serial)) == serial }
}

test "every serial of the desk's format reads back without two or more of its zeros" {
  format = desk()
  for serial in 0..1000 {
    ticket = bare_ticket(format, serial)
    for size in "{serial}".size + 1..=4 { expect format.read(ticket.last_bytes(size)) == serial }
  }
}

test "any serial gets the plain ticket, which reads back" (number: Int) {
  format = any_format()
  for serial in [number, number.floor_mod(format.serial_count), format.serial_count] {
    if format.model().print(serial) is some(ticket) {
      expect format.print(serial) == ticket and format.read(ticket) == serial
    } else {
      expect format.print(serial) fails BadSerial { .. }
    }
  }
}

test "a printed ticket with one slip is never misread, and is always suggested" {
  format = any_format()
  var rng = random.new(1)
  for serial in [0, format.serial_count - 1]
      + List.filled_by(20, _ => rng.below(format.serial_count)) {
    keys = (format.checker.alphabet + "aAbBzZ -\té🧺").char_list()
    for slip in plain.slips_of(format.print(serial).char_list(), keys) {
      typed = plain.text_of(slip)
      if format.outcome(typed) is :serial(other, _) { expect other == serial }
      expect format.suggest(typed, [serial]) == [serial]
    }
  }
}

test "short text with one wrong key or swap is never misread, and is always suggested" {
  format = desk()
  for serial in 0..1000 by 7 {
    ticket = bare_ticket(format, serial)
    for size in "{serial}".size + 1..=5 {
      for slip in plain.slips_of(ticket.last_bytes(size).char_list(), (digits + "é").char_list()) {
        if slip.size != size { continue }
        typed = plain.text_of(slip)
        if format.outcome(typed) is :serial(other, _) { expect other == serial }
        expect format.suggest(typed, [serial]) == [serial]
      }
    }
  }
}

test "short text with any one slip is always suggested" (number: Int, places: u8) {
  format = any_format()
  model = format.model()
  serial = small_serial(format, number, places)
  keys = (format.checker.alphabet.first_bytes(10) + "aZ -é").char_list()
  for meant in model.shortenings_of(model.spell_ticket(serial) else panic("it fits")) {
    for slip in plain.slips_of(meant, keys) {
      typed = plain.text_of(slip)
      is_short = 2 <= model.kept_characters(typed).size < format.length
      if is_short { expect format.suggest(typed, [serial]) == [serial] }
    }
  }
}

test "two short tickets with a space between them are only read if they make up the full length" {
  format = desk()
  tickets = List.filled_by(100, serial => without_zeros(bare_ticket(format, serial), 2))
  for first in tickets {
    for second in tickets {
      found = first.size + second.size
      if found != 6 {
        expect format.read("{first} {second}") fails :wrong_length(found, 6)
      }
    }
  }
}

test "a ticket that's said without each group's zeros is never read as another serial" {
  format = format_of(digits, each("###-###", "##-#-###"))
  for serial in 0..format.serial_count {
    typed = format.print(serial).split('-').map(group => without_zeros(group, 1)).join("-")
    expect (format.read(typed) catch _ { serial }) == serial
  }
}

fn without_zeros(number: Str, min_size: Size) -> Text {
  number.last_bytes(max(number.size - number.bytes.skip(0, "0"), min_size))
}

// Each bit of a mask says whether there's a separator at that place.
fn with_breaks(characters: Str, separator: Str, mask: Int) -> Text {
  var text = ""
  for at in 0..=characters.size {
    if (mask >> at) % 2 == 1 { text.add(separator) }
    if at < characters.size { text.push(Ascii(characters[at])) }
  }

  text
}

test "every way to break up text gets the plain answers, in every layout of five #s" {
  set_time_limit(120s)
  checker = Checker(digits)
  for layout_mask in 0..64 {
    format = Format(checker, with_breaks("#####", "-", layout_mask))
    for characters in ["78", "79", "078", "0000", "0078", "00078"] {
      for mask in 0..2 << characters.size {
        typed = with_breaks(characters, " \t", mask)
        expect format.outcome(typed) == format.model().read(typed)
      }
    }
  }
}

test "any ticket's end, as printed or with breaks anywhere, gets the plain answers" (
  number: Int,
  places: u8,
  first_break: u8,
  second_break: u8,
) {
  format = any_format()
  serial = small_serial(format, number, places)
  open = [serial + 1, serial]

  printed = format.print(serial)
  for size in 0..=printed.size { expect_plain_answers(format, printed.last_bytes(size), open) }

  bare = bare_ticket(format, serial)
  for size in 0..=bare.size {
    mask = (1 << (Int(first_break) % (size + 1))) | (1 << (Int(second_break) % (size + 1)))
    expect_plain_answers(format, with_breaks(bare.last_bytes(size), "\n", mask), open)
  }
}

test "every text of up to five keys gets the plain answers" {
  set_time_limit(120s)
  format = format_of("aBb", "#-##")
  keys = "aABb-é".char_list()
  for size in 0..=5 {
    for code in 0..keys.size.pow(size) {
      typed = List.filled_by(size, at => keys[code / keys.size.pow(at) % keys.size])
      expect_plain_answers(format, plain.text_of(typed), List.filled_by(11, i => 9 - i))
    }
  }
}

// With this table, serial 0's ticket is all zeros at some lengths and not at others.
test "every text of zeros and ones gets the plain answers, even if 0·0 isn't 0" {
  format = Format(where_zeros_matter("012"), "#".repeat(each(2..=6)))
  for size in 1..=format.length {
    for code in 0..1 << size {
      expect_plain_answers(format, code.to_radix(2, size), [0, 1, 3, 4, 9])
    }
  }
}

test "every character up to U+017F gets the plain answers" {
  format = any_format()
  ticket = format.print(0).trim_chars(ascii_set(" -"))
  for code in 0..0x180 {
    key = Char.of(u32(code)) else panic("that's a character")
    expect_plain_answers(format, "{key}{ticket}", [0])
    expect_plain_answers(format, "{key}{ticket.last_bytes(ticket.size - 1)}", [0])
  }
}

// A ticket's neighbours are open too, and the text is that ticket with some of it typed over.
test "generated text gets the plain answers" (
  number: Int,
  others: List<Int>,
  from: u8,
  size: u8,
  text: Text,
) {
  format = any_format()
  serial = number.floor_mod(format.serial_count)
  ticket = format.print(serial)
  before = ticket.first_bytes(Int(from) % (ticket.size + 1))
  after = ticket.last_bytes(max(ticket.size - before.size - Int(size) % 3, 0))
  open = others.first_items(4) + [serial + 1, serial, serial - 1, serial]
  for typed in [text, before + text.first_bytes(4) + after, before + after] {
    expect_plain_answers(format, typed, open)
  }
}

// The README's rules for suggesting, each with its examples.

import /src/format { Format }
import /src/samples { desk, digits, format_of, hex, published, where_zeros_matter }

// Any text.

test "the open tickets within one slip are suggested" {
  (typed, serials): (Str, List<Int>) = each(
    ("470-213", [40721]),
    ("407-2é3", [40721]),
    ("407-213", [40721]),
    ("407-214", [40721, 40725, 40771]),
    ("407-231", [40703, 40720, 40721, 40723, 40732]),
    ("40713", [40713, 40715, 40721]),
    ("4072130", [40713, 40721]),
    ("407🧺213", [40721]),
    ("123-456", []),
    ("40721300", []),
    ("407-éé3", []),
    ("", []),
  )

  expect desk().suggest(typed, List.filled_by(100, i => 40700 + i)) == serials
}

test "open serials may be in any order, repeat, or not fit" {
  expect desk().suggest("407-214", [40771, -1, 40721, 140721, 40721]) == [40721, 40771]
  expect desk().suggest("000-000", [Int.min_value(), 100_000, Int.max_value()]).is_empty()
  expect desk().suggest("407-214", []).is_empty()
}

test "suggesting skips and changes case as reading does" {
  expect format_of(hex, "## ###").suggest("\teb-ef7\r\n", [48879]) == [48879]
  expect format_of("abAB", "####").suggest("BABB", [27]).is_empty()
}

test "a no-break space is one slip, and a letter with a combining accent is two" {
  expect desk().suggest("407\u{A0}213", [40721]) == [40721]
  expect desk().suggest("407-2e\u{301}3", [40721]).is_empty()
}

test "with two #s, one character suggests each ticket that has it" {
  expect format_of(digits, "##").suggest("8", List.filled_by(10, i => Int(i))) == [7, 8]
}

// Short text.

test "short text suggests what it's near, with or without the zeros" {
  (typed, serials): (Str, List<Int>) = each(
    ("780", [7, 78]),
    ("78", [7, 71, 78]),
    ("7 8", [7, 71, 78]),
    ("79", [7, 8, 57, 70, 79]),
    ("87", [6, 7, 8, 28, 87]),
    ("7é", [7]),
    ("8", []),
  )

  expect desk().suggest(typed, List.filled_by(100, i => Int(i))) == serials
  expect desk().suggest("79", [70, 7, 12, 40721, 7]) == [7, 70]
  expect format_of("ABCDEFGHJKLM", "###-###").suggest("bb", [14]) == [14]
}

test "short text with a character dropped or added suggests the right serial" {
  open = List.filled_by(1000, i => Int(i))
  expect desk().suggest("409", open) == [40, 41, 70, 407, 409, 460, 840]
  expect desk().suggest("40779", open) == [407]
}

test "short text suggests whatever its breaks, and nothing that's two slips away" {
  (typed, serials): (Str, List<Int>) =
    each(("12-34", [1203]), ("4é079", [407]), ("280-1", []), ("407133", []))

  expect desk().suggest(typed, [1203, 407, 4071, 28000, 407]) == serials
}

test "text that's one short suggests both ways, and each serial once" {
  // 040-713 matches both ways. 040-729 matches only with the zero, and 407-213 only without.
  expect desk().suggest("40713", [40721, 4072, 4071]) == [4071, 40721]
  expect desk().suggest("40721", [40721, 4072, 4071]) == [4072, 40721]
}

test "refused short text suggests its serial with the published table too" {
  format = Format(published(), "###-###")
  expect format.suggest(each("57-24", "524"), [572]) == [572]
}

test "at least two of a ticket's characters remain when its zeros are left out" {
  format = Format(where_zeros_matter("012"), "#####")

  // Serial 0's ticket is 00002. "12" is one slip from "02", but "21" is only one slip from "2".
  expect format.suggest("12", [0]) == [0]
  expect format.suggest(each("21", "2"), [0]).is_empty()
}

// Slow and obvious versions, written from the definitions, that the tests compare the package with.
// They call none of its code.

pub fn is_weakly_anti_symmetric(rows: [List<Int>]) -> Bool {
  symbols = List.filled_by(rows.size, symbol => Int(symbol))
  rows.size > 0
    and rows.all(row => row.sorted() == symbols)
    and symbols.all(y => rows.map(row => row[y]).sorted() == symbols)
    and rows.all(row => symbols.all(x => symbols.all(y => {
      x == y or rows[row[x]][y] != rows[row[y]][x]
    })))
}

pub fn is_totally_anti_symmetric(rows: [List<Int>]) -> Bool {
  symbols = List.filled_by(rows.size, symbol => Int(symbol))
  is_weakly_anti_symmetric(rows)
    and symbols.all(x => symbols.all(y => x == y or rows[x][y] != rows[y][x]))
}

pub fn is_valid(alphabet: [u8], rows: [List<Int>], ticket: [u8]) -> Bool {
  var state = 0
  for character in ticket {
    x = alphabet.find(character) else return false
    state = rows[state][x]
  }

  ticket.size > 0 and state == 0
}

// Returns the character that makes the number a valid ticket, if there is one.
pub fn check_character(alphabet: [u8], rows: [List<Int>], number: [u8]) -> u8? {
  alphabet[try alphabet.find_where(last => is_valid(alphabet, rows, concat([number, [last]])))]
}

// A ticket format. It works on Unicode characters, where the package works on bytes.
pub data Format { alphabet: Text, rows: List<List<Int>>, layout: Text }

pub fn Format.length(self) -> Int { @layout.count("#") }

// Returns what goes in place of the #s, or none if the serial doesn't fit.
pub fn Format.spell_ticket(self, serial: Int) -> List<Char>? {
  base = @alphabet.size
  if not 0 <= serial < base.pow(@length() - 1) { return none }

  number =
    List.filled_by(@length() - 1, place => @alphabet[serial / base.pow(place) % base]).reversed()
  last = check_character(@alphabet, @rows, number) else panic("a number has a check character")
  (number + [last]).map(byte => Char(byte))
}

pub fn Format.print(self, serial: Int) -> Text? {
  var unused = try @spell_ticket(serial)
  text_of(@layout.char_list().map(c => if c == '#' { unused.remove(0) } else { c }))
}

// Returns the characters that count after skipping and changing case, with where each was typed.
pub fn Format.kept_characters(self, typed: Str) -> List<(Int, Char)> {
  alphabet = @alphabet.char_list()
  upper = "ABCDEFGHIJKLMNOPQRSTUVWXYZ".char_list()
  lower = "abcdefghijklmnopqrstuvwxyz".char_list()

  var counted = List<(Int, Char)>()
  for at, c in typed.char_list() {
    other_case = (upper + lower).find(c).map(i => (lower + upper)[i]) else c
    if alphabet.has(c) {
      counted.push((at, c))
    } else if not " -\t\r\n".char_list().has(c) {
      counted.push((at, if alphabet.has(other_case) { other_case } else { c }))
    }
  }

  counted
}

// Puts back the zeros of short text, and leaves any other as it is.
pub fn Format.with_zeros(self, counted: [Char]) -> List<Char> {
  var full = copy counted
  while 2 <= full.size < @length() { full.insert(0, Char(@alphabet[0])) }
  full
}

// Returns every ticket that one dropped character turns into this text.
pub fn Format.tickets_dropping_to(self, counted: [Char]) -> List<List<Char>> {
  slips_of(counted, @alphabet.char_list()).filter(longer => {
    longer.size == counted.size + 1
      and longer.size == @length()
      and is_valid(@alphabet, @rows, text_of(longer))
  })
}

// Returns how many characters come after each break, given the positions of those that count.
fn breaks_among(positions: [Int]) -> List<Int> {
  var breaks = List<Int>()
  for i in 1..positions.size {
    if positions[i] != positions[i - 1] + 1 { breaks.push(positions.size - i) }
  }

  breaks
}

pub fn Format.breaks(self) -> List<Int> {
  breaks_among(List.filled_by(@layout.size, at => Int(at)).filter(at => @layout[at] == '#'))
}

// What reading comes to, which is a serial or one of the three refusals.
pub type Outcome =
  | serial(Int, zeros_put_back: Int)
  | foreign_at(Int)
  | length(found: Int, wanted: Int)
  | mismatch

pub fn Format.read(self, typed: Str) -> Outcome {
  counted = @kept_characters(typed)
  for (at, c) in counted {
    if not @alphabet.char_list().has(c) { return :foreign_at(at) }
  }

  characters = counted.map(((_, c)) => c)
  full = @with_zeros(characters)
  if full.size != @length() { return :length(counted.size, @length()) }
  if counted.size < @length()
      and breaks_among(counted.map(((at, _)) => at)).any(b => not @breaks().has(b)) {
    return :length(counted.size, @length())
  }

  ticket = text_of(full).into_bytes()
  if not is_valid(@alphabet, @rows, ticket) { return :mismatch }

  // A ticket with one slip is never read as another serial.
  if @tickets_dropping_to(characters).any(other => other != full) {
    return :length(counted.size, @length())
  }

  var serial = 0
  for place, byte in ticket[..ticket.size - 1].reversed() {
    serial += @alphabet.size.pow(place) * (@alphabet.bytes.find(byte) else panic("it's valid"))
  }

  :serial(serial, @length() - counted.size)
}

// Returns the ticket, and all that leaving out its leading zeros can make of it.
pub fn Format.shortenings_of(self, ticket: [Char]) -> List<List<Char>> {
  var rest = copy ticket
  var shortenings: List<List<Char>> = [rest]
  while rest.size > 2 and rest[0] == Char(@alphabet[0]) {
    _ = rest.remove(0)
    shortenings.push(rest)
  }

  shortenings
}

pub fn Format.suggest(self, typed: Str, open: [Int]) -> List<Int> {
  counted = @kept_characters(typed).map(((_, c)) => c)
  Set.of(open).keys().sorted().filter(serial => {
    ticket = @spell_ticket(serial) else return false
    is_near(counted, ticket)
      or is_near(@with_zeros(counted), ticket)
      or (2 <= counted.size < @length()
        and @shortenings_of(ticket).any(meant => is_near(counted, meant)))
  })
}

fn is_near(typed: [Char], meant: [Char]) -> Bool {
  typed == meant or slips_of(meant, typed).has(typed)
}

// Returns everything that one slip can make of a ticket, if a wrong key is one of `keys`.
pub fn slips_of(ticket: [Char], keys: [Char]) -> List<List<Char>> {
  var slips = List<List<Char>>()
  for at in 0..=ticket.size {
    (before, after) = (copy ticket[..at], ticket[at..])
    for key in keys { slips.push(before + [key] + after) }
    if after.size >= 1 {
      slips.push(before + after[1..])
      for key in keys { slips.push(before + [key] + after[1..]) }
    }

    if after.size >= 2 { slips.push(before + [after[1], after[0]] + after[2..]) }
  }

  slips
}

pub fn text_of(characters: [Char]) -> Text { characters.map(c => "{c}").join("") }

// Folds a ticket one character at a time, which works for any alphabet.

import ./method { is_table_for, rejected, step }
import ./quasigroup { Table }

// The next state, by byte and then by state. Every u8 is an index, so a lookup needs no bounds
// check. The byte comes first so that finding its row doesn't have to wait for the last lookup.
pub type Singles { steps: Box<[[u8; 256]; 256]> }

pub fn Singles.new(alphabet: [u8], table: Table) -> Singles {
  proved require is_table_for(alphabet, table.rows)
  claim result.follows(alphabet, table.rows)

  var steps = Box.of([[rejected; 256]; 256])
  for byte in 0..256 {
    x = alphabet.find(u8(byte)) else continue
    steps[byte] = steps_for_symbol(x, table)
  }

  Singles { steps }
}

pub fn Singles.fold(self, bytes: [u8]) -> u8 {
  var state = u8(0)
  for byte in bytes { state = @steps[byte][state] }
  state
}

fn steps_for_symbol(x: Size, table: Table) -> [u8; 256] {
  proved require x < table.size()
  claim every state in 0..256 {
    result[state] == if state < table.rows.size { table.rows[state][x] } else { rejected }
  }

  var next = [rejected; 256]
  for state, row in table.rows { next[state] = u8(row[x]) }
  next
}

pub spec fn Singles.follows(self, alphabet: [u8], rows: [List<Int>]) -> Bool {
  require is_table_for(alphabet, rows)

  every byte in 0..256 {
    every state in 0..256 { @steps[byte][state] == step(alphabet, rows, state, u8(byte)) }
  }
}

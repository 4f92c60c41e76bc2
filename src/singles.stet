// Folds a ticket one character at a time, which works for any alphabet.

import ./lookup { Lookup, lookups }
import ./method { Method, rejected }
import ./quasigroup { Table }

// The next state, by byte and then by state. Every u8 is an index, so a lookup needs no bounds
// check. The byte comes first so that finding its row doesn't have to wait for the last lookup.
type Steps = Lookup<[u8; 256], 256>

pub type Singles { steps: Steps, pub readonly method: ProofOnly<Method> }
  claim @method.is_sound()
  claim every byte in 0..256 {
    every state in 0..256 { @steps.all()[byte][state] == @method.step(state, u8(byte)) }
  }

pub fn Singles.new(alphabet: [u8], table: Table) -> Singles {
  spec method = Method { alphabet, rows: table.rows }

  proved require method.is_sound()
  claim identical(result.method, method)

  var steps = Box.of([[rejected; 256]; 256])
  for byte in 0..256 {
    invariant every other in 0..256 {
      every state in 0..256 {
        steps[other][state] == if other < byte { method.step(state, u8(other)) } else { rejected }
      }
    }

    x = alphabet.find(u8(byte)) else continue
    steps[byte] = steps_for_symbol(x, table)
  }

  Singles { steps: Lookup(steps), method: proof_only(method) }
}

pub fn Singles.fold(self, bytes: [u8]) -> u8 {
  claim result == @method.state_after(bytes)
  claim lookups() == bytes.size and Singles.next.calls.size == bytes.size

  var state = u8(0)
  for byte in bytes { state = @next(state, byte) }
  state
}

inline fn Singles.next(self, state: u8, byte: u8) -> u8 { @steps.get(byte)[state] }

fn steps_for_symbol(x: Size, table: Table) -> [u8; 256] {
  proved require x < table.size()
  claim every state in 0..256 {
    result[state] == if state < table.rows.size { table.rows[state][x] } else { rejected }
  }

  var next = [rejected; 256]
  for state, row in table.rows { next[state] = u8(row[x]) }
  next
}

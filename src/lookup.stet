// An array that code can only read an entry at a time, so that a claim can count every read.

pub type Lookup<T: Plain, n> { entries: Box<[T; n]> }

pub fn Lookup.new(take entries: Box<[T; n]>) -> Lookup<T, n> {
  claim identical(result.all(), old entries[..])

  Lookup { entries }
}

pub inline fn Lookup.get(self, at: Size) -> read T {
  require at < n

  @entries[at]
}

pub spec fn Lookup.all(self) -> [T] { @entries[..] }

// How many entries a call has read, from all such arrays.
pub spec fn lookups() -> Int { Lookup.get.calls.size }

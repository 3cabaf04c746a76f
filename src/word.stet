// The integer types that cells and timestamps are kept in. A run starts with narrow ones, which are
// quicker to scan and to allocate, and changes to a wider one when a number doesn't fit.
pub trait Word: Plain + Ordered {
  type Wider: Word
  const least: Int
  const most: Int
  value(self) -> Int

  from_int(n: Int) -> Self
    require Self.least <= n <= Self.most
    claim result.value() == n

  // These two wrap around.
  wrap(n: Int) -> Self
  minus(self, other: Self) -> Self
}

pub inline fn fits<W: Word>(n: Int) -> Bool { W.least <= n <= W.most }

// What the words would be as 64-bit cells.
pub spec fn values<W: Word>(words: [W]) -> [Int] {
  opaque

  claim result.size == words.size and every i in 0..words.size { result[i] == words[i].value() }

  words.map(word => word.value())
}

// This takes the narrow list so as to free it.
pub fn widened<W: Word>(take words: List<W>) -> List<W.Wider> {
  claim result.size == old words.size
  claim every i in 0..result.size { result[i].value() == (old words)[i].value() }

  var wider = List.filled(words.size, W.Wider.from_int(0))

  // Zeros are skipped, since a page of them takes no memory until it's written.
  for start in 0..words.size by 4096 {
    end = min(start + 4096, words.size)
    if words[start..end].all(word => word.value() == 0) { continue }
    for i in start..end { wider[i] = W.Wider.from_int(words[i].value()) }
  }

  wider
}

pub i8 is Word {
  Wider = i16
  least = -128
  most = 127
  fn value(self) -> Int { self }
  fn from_int(n: Int) -> i8 { i8(n) }
  fn wrap(n: Int) -> i8 { i8.wrap(n) }
  fn minus(self, other: i8) -> i8 { self -% other }
}

pub i16 is Word {
  Wider = i32
  least = -32_768
  most = 32_767
  fn value(self) -> Int { self }
  fn from_int(n: Int) -> i16 { i16(n) }
  fn wrap(n: Int) -> i16 { i16.wrap(n) }
  fn minus(self, other: i16) -> i16 { self -% other }
}

pub u16 is Word {
  Wider = u32
  least = 0
  most = 65_535
  fn value(self) -> Int { self }
  fn from_int(n: Int) -> u16 { u16(n) }
  fn wrap(n: Int) -> u16 { u16.wrap(n) }
  fn minus(self, other: u16) -> u16 { self -% other }
}

pub i32 is Word {
  Wider = Int
  least = -2_147_483_648
  most = 2_147_483_647
  fn value(self) -> Int { self }
  fn from_int(n: Int) -> i32 { i32(n) }
  fn wrap(n: Int) -> i32 { i32.wrap(n) }
  fn minus(self, other: i32) -> i32 { self -% other }
}

pub u32 is Word {
  Wider = Int
  least = 0
  most = 4_294_967_295
  fn value(self) -> Int { self }
  fn from_int(n: Int) -> u32 { u32(n) }
  fn wrap(n: Int) -> u32 { u32.wrap(n) }
  fn minus(self, other: u32) -> u32 { self -% other }
}

pub Int is Word {
  Wider = Int
  least = Int.min_value()
  most = Int.max_value()
  fn value(self) -> Int { self }
  fn from_int(n: Int) -> Int { n }
  fn wrap(n: Int) -> Int { n }
  fn minus(self, other: Int) -> Int { self -% other }
}

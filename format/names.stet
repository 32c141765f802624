// Hashes and compares names. Most have 8 to 32 bytes, and those take no branch on their length.

// Spreads names over a table. It isn't secret, so a module could choose names that collide.
pub inline fn hash(name: [u8]) -> u32 {
  claim never panics
  claim terminates

  size = name.size
  if not 8 <= size <= 32 { return hash_unusual(name) }
  front = mix(name.load_le64(0), name.load_le64(min(8, size - 8)))
  back = mix(name.load_le64(size - 8), name.load_le64(max(size - 16, 0)) ^ u64(size))
  u32.wrap(mix(front, back))
}

fn hash_unusual(name: [u8]) -> u32 {
  var state = u64(name.size), at: Size = 0
  while name.size - at > 8 {
    state = mix(state, name.load_le64(at))
    at += 8
  }

  u32.wrap(mix(mix(state, name[at..].load_le64_padded()), 0))
}

// Names are checked when their module is opened.
pub inline fn text(name: [u8]) -> Str { name.utf8() else panic("a name is UTF-8") }

inline fn mix(a: u64, b: u64) -> u64 {
  (x, y) = (a ^ 0x9e37_79b9_7f4a_7c15, b ^ 0xd6e8_feb8_6659_fd93)
  x.mul_high(y) ^ (x *% y)
}

pub inline fn same(a: [u8], b: [u8]) -> Bool {
  claim result == (a == b)

  size = a.size
  if size != b.size { return false }
  if not 8 <= size <= 32 { return a == b }
  (second, third) = (min(8, size - 8), max(size - 16, 0))
  front = (a.load_le64(0) ^ b.load_le64(0)) | (a.load_le64(second) ^ b.load_le64(second))
  back = (a.load_le64(third) ^ b.load_le64(third)) | (a.load_le64(size - 8) ^ b.load_le64(size - 8))
  proof loads_same(a, second, b, second)
  prove (front | back == 0)
    == (a.load_le64(0) == b.load_le64(0)
      and a.load_le64(second) == b.load_le64(second)
      and a.load_le64(third) == b.load_le64(third)
      and a.load_le64(size - 8) == b.load_le64(size - 8))

  front | back == 0
}

// Module 10 forwards 11, 14 and 15, and 11 forwards 12 and 13. Module 14 is unlisted.
fn sample(hashes: [u32]) -> ForwardIndex {
  members = [(0, 6), (0, 4), (1, 3), (1, 4), (0, 5), (0, 6)]
  ForwardIndex(
    List.filled_by(6, at => Member {
      module: u32(10 + at),
      parent: u32(members[at].0),
      end: u32(members[at].1),
    }),
    [hashes[..0], hashes[..1], hashes[1..2], hashes[1..], none, hashes[2..]],
  ) else panic("there are few names")
}

test "a name leads to the sources that have it below them, and to the unlisted ones" {
  index = sample([1, 2, 3])
  expect index.sources_of(0, 1) == [11, 14] and index.sources_of(0, 3) == [11, 14, 15]
  expect index.sources_of(0, 4) == [14]
  expect index.sources_of(1, 2) == [12, 13] and index.sources_of(1, 1) == []
}

test "every name is found, whatever its hash" (a: u32, b: u32, rest: List<u32>) {
  index = sample([a, b] + rest + List.filled(40, b))
  expect index.next_listed(a, 0, 6) == 1 and index.next_listed(b, 3, 6) == 3
  for hash in rest {
    expect index.next_listed(hash, 4, 6) == 5 and index.next_listed(hash, 4, 5) is none
  }
}

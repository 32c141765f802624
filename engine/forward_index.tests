// Module 10 forwards 11 to 16. Then 11 forwards 17 and 18, and 12 forwards 18 too. Module 13 may be
// unlisted.
fn sample(hashes: [u32], is_complete: Bool) -> ForwardIndex {
  nothing = hashes[..0]
  ForwardIndex(
    List.filled_by(9, at => Node { module: u32(10 + at), parent: if at > 6 { 1 } else { 0 } }),
    Map.of_pairs([(u32(8), List.filled(1, u32(2)))]),
    [
      nothing,
      hashes[..1],
      nothing,
      if is_complete { nothing } else { none },
      nothing,
      hashes[3..],
      nothing,
      hashes[1..2],
      hashes[1..],
    ],
  ) else panic("there are few names")
}

test "a name that one node has leads to the first source that forwards it" {
  index = sample([1, 2, 3, 4], is_complete: true)
  expect index.sources_of(1) == [11] and index.sources_of(3) == [11]
  expect index.sources_of(5) == []
}

test "any other leads to each source that has it below, and to the unlisted ones" {
  expect sample([1, 2, 3, 4], is_complete: true).sources_of(2) == [11, 12]
  index = sample([1, 2, 3, 4], is_complete: false)
  expect index.sources_of(1) == [11, 13] and index.sources_of(4) == [11, 12, 13, 15]
  expect index.sources_of(5) == [13]
}

test "every name is found, whatever its hash" (a: u32, b: u32, rest: List<u32>) {
  index = sample([a, b, b] + rest + List.filled(40, b), is_complete: true)
  expect index.next_candidate(a, 0) == 1 and index.next_candidate(b, 6) == 7
  for hash in rest {
    expect index.next_candidate(hash, 2) == 5 and index.next_candidate(hash, 9) is none
  }
}

test "a change to any one byte makes a different name, with a different hash" {
  for size in 0..70 {
    name = List.filled(size, u8('a'))
    expect same(name, name) and not same(name, name + ['a'])
    expect hash(name) != hash(name + ['a'])
    for at in 0..size {
      var other = copy name
      other[at] = 'b'
      expect not same(name, other) and hash(name) != hash(other)
    }
  }
}

test "numbered names are spread evenly" {
  prefix = each("", "function", "a/rather/long/path/to/some/module/number/")
  var counts = [0; 64]
  for number in 0..6400 { counts[hash("{prefix}{number}") % 64] += 1 }
  expect counts.all(count => 60 < count < 140)
}

test "every name is found at its position, and no other name is" {
  var directory = Directory()
  all = List.filled_by(3000, number => "{"é".repeat(number % 30)}{number}")
  for position, name in all {
    expect directory.find(name) is none
    directory.add(name)
    expect directory.find(name) == u32(position)
  }

  for position, name in all {
    expect directory.find(name) == u32(position) and directory.name(position) == name
  }
}

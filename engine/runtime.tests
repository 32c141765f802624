// What looking names up costs, which the host can only see as time and memory.

import ../format/builder { ModuleBuilder }

// The names and modules that the indexes hold between them.
fn Runtime.indexed_items(self) -> Int {
  @modules.sum(module => match module.forwards {
    :indexed(listing) if listing.member == 0 =>
      listing.index.entries.size + listing.index.members.size
    else => 0
  })
}

// Exports `count` names that begin with its own, and forwards all of its sources' names.
fn Runtime.add_module(edit self, name: Str, count: Size, sources: [Text] = []) fails Error {
  var built = ModuleBuilder()
  function = built.function("f", 0, [:ret(0)])
  for number in 0..count { built.export_as("{name}.{number}", function) }
  for source in sources { built.forward_all(source) }
  @add_bytes(name, built.to_bytes())
}

test "a library's names aren't copied for each module that forwards it along with others" {
  var runtime = Runtime(max_registers: 10, origin: 0)
  sources = List.filled_by(9, number => "source{number}")
  for number, name in sources {
    runtime.add_module(name, if number == 0 { 10_000 } else { 1 })
  }

  for number in 0..500 {
    runtime.add_module("{number}", 0, sources)
    for name in ["source0.0", "source0.1"] { _ = runtime.link("{number}", name) }
  }

  expect runtime.indexed_items() < 20_000
}

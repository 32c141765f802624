// Import graphs that would overflow a native stack, or take minutes if some step were quadratic.

import lazylink { ModuleBuilder }
import ./helpers { barrel, counter, early_reader, error_of, runtime_of }

const size = 50_000

test "a name is forwarded along a long chain" {
  timing = each(lazylink.Timing.all)
  var runtime = runtime_of([("{size}", counter("counter"))])
  for number in 0..size {
    var built = ModuleBuilder(timing)
    built.forward_all("{number + 1}")
    runtime.add("{number}", built)
  }

  expect runtime.call("0", "bump") == :int(1)
}

test "a long cycle is named in full, and all of it fails" {
  var runtime = runtime_of([("{size}", early_reader("0", "count"))])
  for number in 0..size { runtime.add("{number}", counter("", ["{number + 1}"])) }
  error = try error_of(() => runtime.initialize("0"))
  expect error is :uninitialized(early) and early.cycle.size == size + 2
  expect error_of(() => runtime.initialize("{size / 2}")) == error
}

test "every name is found in a module that forwards very many others" {
  names = List.filled_by(size, number => "{number}")
  var runtime = runtime_of([("index", barrel(names.map(name => name[..])))])
  for number, name in names {
    var built = ModuleBuilder()
    built.export_as(name, built.function(name, 0, [:int(0, number), :ret(0)]))
    runtime.add(name, built)
  }

  for number, name in names { expect runtime.call("index", name) == :int(number) }
}

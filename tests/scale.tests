// Import graphs that would overflow a native stack, or take minutes if some step were quadratic.

import lazylink { ModuleBuilder }
import ./helpers { barrel, counter, early_reader, error_of, runtime_of }

const size = 50_000

test "a name is forwarded along a long chain" {
  timing = each(lazylink.Timing.all)
  var runtime = runtime_of([("{size}", counter("counter"))])
  for number in 0..size {
    var built = ModuleBuilder(timing)
    built.forward_all("{number + 1}")
    runtime.add("{number}", built)
  }

  expect runtime.call("0", "bump") == :int(1)
}

test "a long cycle is named in full, and all of it fails" {
  var runtime = runtime_of([("{size}", early_reader("0", "count"))])
  for number in 0..size { runtime.add("{number}", counter("", ["{number + 1}"])) }
  error = try error_of(() => runtime.initialize("0"))
  expect error is :uninitialized(early) and early.cycle.size == size + 2
  expect error_of(() => runtime.initialize("{size / 2}")) == error
}

test "every name is found in a module that forwards very many others" {
  names = List.filled_by(size, number => "{number}")
  var runtime = runtime_of([("index", barrel(names.map(name => name[..])))])
  for number, name in names {
    var built = ModuleBuilder()
    built.export_as(name, built.function(name, 0, [:int(0, number), :ret(0)]))
    runtime.add(name, built)
  }

  for number, name in names { expect runtime.call("index", name) == :int(number) }
}

// Exports `common`, and `count` names of its own. Each is a function that returns `number`.
fn exporting(number: Int, count: Int) -> ModuleBuilder {
  var built = ModuleBuilder()
  function = built.function("f", 0, [:int(0, number), :ret(0)])
  built.export_as("common", function)
  for index in 0..count { built.export_as("{number}.{index}", function) }
  built
}

test "very many modules under one index can export the same name" {
  var runtime = runtime_of([]), package = ModuleBuilder()
  for number in 0..size / 2 {
    runtime.add("{number}", exporting(number, 1))
    runtime.add("folder{number}", barrel(["{number}"]))
    package.forward_all("folder{number}")
  }

  runtime.add("package", package)
  for number in 0..size / 2 {
    expect runtime.call("package", "{number}.0") == :int(number)
    expect runtime.call("folder{number}", "common") == :int(number)
  }

  expect error_of(() => runtime.get("package", "common")) is some(:ambiguous(clash))
    and clash.sources.size == size / 2
}

test "many modules can forward one large library" {
  var runtime = runtime_of([("large", exporting(-1, size)), ("library", barrel(["large"]))])
  source = each("large", "library")
  for number in 0..5000 {
    runtime.add("own{number}", exporting(number, 1))
    runtime.add("{number}", barrel(["own{number}", source]))
    for _ in 0..2 {
      expect runtime.call("{number}", "-1.{number}") == :int(-1)
      expect runtime.call("{number}", "{number}.0") == :int(number)
    }

    expect runtime.get("{number}", "common") fails :ambiguous(_)
  }
}

// Import graphs that would overflow a native stack, or take minutes if some step were quadratic.

import lazylink { HostModule, ModuleBuilder }
import ./helpers/logged { counter, runtime_of }
import ./helpers/modules { barrel, early_reader, forwarding, importing, throwing }
import ./helpers/outcomes { error_of, outcome_of_initializing, status_of }
import ./helpers/sys { Action, hosted, scripted }

const size = 50_000

test "a name is forwarded along a long chain" {
  timing = each(lazylink.Timing.all)
  var runtime = runtime_of([("{size}", counter("counter"))])
  for number in 0..size {
    var built = ModuleBuilder(timing)
    built.forward_all("{number + 1}")
    runtime.add("{number}", built)
  }

  expect runtime.call("0", "bump") == :int(1)
}

test "a long cycle is named in full, and all of it fails" {
  var runtime = runtime_of([("{size}", early_reader("0", "count"))])
  for number in 0..size { runtime.add("{number}", counter("", ["{number + 1}"])) }
  error = try error_of(() => runtime.initialize("0"))
  expect error is :uninitialized(early) and early.cycle.size == size + 2
  expect error_of(() => runtime.initialize("{size / 2}")) == error
}

// Exports the functions 0 to `size`. Each calls the next of the other side's, until the last reads.
fn calling_across(other_side: Str) -> ModuleBuilder {
  var built = ModuleBuilder()
  for number in 0..=size {
    next = if number < size {
      built.import_name(other_side, "{number + 1}")
    } else {
      built.import_name("a", "count")
    }

    name = "{number}"
    built.export_as(name, built.function(name, 0, [:load(0, next), :call(0, 0, 0), :ret(0)]))
  }

  built
}

test "a cycle is named when very many different imports are being called" {
  var left = calling_across("to right")
  left.set_setup([:load(0, :function(0)), :call(0, 0, 0), :ret(0)])
  var runtime = runtime_of([
    ("a", counter("a", ["left"])),
    ("left", left),
    ("to right", barrel(["right"])),
    ("right", calling_across("to left")),
    ("to left", barrel(["left"])),
  ])

  expect error_of(() => runtime.initialize("a")) is some(:uninitialized(early))
    and early.cycle == ["a", "left", "to right", "right", "to left", "left", "a"]
}

test "every name is found in a module that forwards very many others" {
  names = List.filled_by(size, number => "{number}")
  var runtime = runtime_of([("index", barrel(names.map(name => name[..])))])
  for number, name in names {
    var built = ModuleBuilder()
    built.export_as(name, built.function(name, 0, [:int(0, number), :ret(0)]))
    runtime.add(name, built)
  }

  for number, name in names { expect runtime.call("index", name) == :int(number) }
}

// Exports `common`, and `count` names of its own. Each is a function that returns `number`.
fn numbered(number: Int, count: Int) -> ModuleBuilder {
  var built = ModuleBuilder()
  function = built.function("f", 0, [:int(0, number), :ret(0)])
  built.export_as("common", function)
  for index in 0..count { built.export_as("{number}.{index}", function) }
  built
}

test "very many modules under one index can export the same name" {
  var runtime = runtime_of([]), package = ModuleBuilder()
  for number in 0..size / 2 {
    runtime.add("{number}", numbered(number, 1))
    runtime.add("folder{number}", barrel(["{number}"]))
    package.forward_all("folder{number}")
  }

  runtime.add("package", package)
  for number in 0..size / 2 {
    expect runtime.call("package", "{number}.0") == :int(number)
    expect runtime.call("folder{number}", "common") == :int(number)
  }

  expect error_of(() => runtime.get("package", "common")) is some(:ambiguous(clash))
    and clash.sources.size == size / 2
}

test "many modules can forward one large library" {
  var runtime = runtime_of([("large", numbered(-1, size)), ("library", barrel(["large"]))])
  source = each("large", "library")
  for number in 0..5000 {
    runtime.add("own{number}", numbered(number, 1))
    runtime.add("{number}", barrel(["own{number}", source]))
    for _ in 0..2 {
      expect runtime.call("{number}", "-1.{number}") == :int(-1)
      expect runtime.call("{number}", "{number}.0") == :int(number)
    }

    expect runtime.get("{number}", "common") fails :ambiguous(_)
  }
}

type Arrangement =
  | large_modules    // Each folder's module has over a hundred names.
  | shared_source    // Each folder also forwards one index that they all share.
  | circles          // Each folder also forwards the package.
  | second_package   // Another package forwards the same folders, and is used first.
  | hidden_at_first  // The first search is for a name that each folder has itself.
  | nested           // The package is asked through five others.
  | also_by_name     // Each folder forwards one of its names by name too.

test "every name is found in a package of very many folders, however they're arranged" {
  arrangement = each(Arrangement.all)
  folders = List.filled_by(size / 5, number => "folder{number}")
  var runtime = runtime_of([("base", numbered(-1, 1)), ("shared", barrel(["base"]))])
  for number, name in folders {
    runtime.add("{number}", numbered(number, if arrangement is :large_modules { 128 } else { 2 }))
    var folder = barrel(["{number}"])
    if arrangement is :shared_source { folder.forward_all("shared") }
    if arrangement is :circles { folder.forward_all("package") }
    if arrangement is :also_by_name {
      folder = forwarding(folder, "{number}.0", "{number}", "{number}.0")
    }

    folder.export_as("version", folder.function("version", 0, [:ret(0)]))
    runtime.add(name, folder)
  }

  for name in ["package", "other"] { runtime.add(name, barrel(folders.map(folder => folder[..]))) }
  for level in 0..5 {
    runtime.add("level{level}", barrel([if level == 0 { "package" } else { "level{level - 1}" }]))
  }

  if arrangement is :hidden_at_first {
    expect runtime.get("package", "version") fails :ambiguous(_)
  }

  if arrangement is :second_package {
    for name in ["0.0", "0.1"] { expect runtime.call("other", name) == :int(0) }
  }

  entry = if arrangement is :nested { "level4" } else { "package" }
  for number in 0..folders.size {
    for index in 0..2 {
      expect runtime.call(entry, "{number}.{index}") == :int(number)
    }
  }
}

test "searches that keep failing don't each ask all of a large package" {
  var runtime = runtime_of([]), package = ModuleBuilder()
  for number in 0..size / 5 {
    runtime.add("{number}", numbered(number, 1))
    package.forward_all("{number}")
  }

  var late = ModuleBuilder(:late)
  late.forward_all("absent")
  runtime.add("late", late)
  package.forward_all("late")
  runtime.add("package", package)
  for _ in 0..size {
    expect runtime.get("package", "0.0") fails :missing_module(_)
  }

  runtime.add("absent", ModuleBuilder())
  expect runtime.call("package", "0.0") == :int(0)
}

test "a setup loads very many plugins, of which half fail, and then fails with the rest" {
  loads = List.filled_by(size, number => Action.call("load", "{number}"))
  var runtime = hosted([("app", scripted(loads + [:throw_2]))])
  for number in 0..size {
    plugin = scripted([:call("log", "")])
    runtime.host.plugins["{number}"] =
      importing("app", if number % 2 == 0 { plugin } else { throwing(1) })
  }

  expect outcome_of_initializing(edit runtime, "app") == "in app.<setup>: threw 2"
  expect runtime.host.log.size == size / 2
  expect status_of(runtime, "0") == "in app.<setup>: threw 2"
  expect status_of(runtime, "1") == "in 1.<setup>: threw 1"
}

test "a host module has very many functions and variables" {
  var runtime = hosted([("all", barrel(["big"]))]), big = HostModule()
  for number in 0..size {
    big.function("f{number}", 1)
    big.variable("v{number}", :nil)
  }

  runtime.add_host_module("big", big)
  for number in 0..size {
    runtime.store("big", "v{number}", runtime.call("all", "f{number}", [:int(number)]))
  }

  for number in 0..size { expect runtime.get("all", "v{number}") == :int(number) }
}

// The order of setups, and what a failed one does.

import lazylink { Instruction, Malformed, MissingModule, ModuleBuilder, Value }
import ./helpers/logged { logging, logging_then_throwing, runtime_of, setup_log, thrown_by }
import ./helpers/modules { importing }
import ./helpers/outcomes { error_of }

test "imports are set up first, in the order they're listed, and once each" {
  var runtime = runtime_of([
    ("app", logging("app", ["right", "left"])),
    ("left", logging("left", ["base"])),
    ("right", logging("right", ["base"])),
    ("base", logging("base")),
    ("unused", logging("unused", ["base"])),
  ])

  expect setup_log(edit runtime) == ""
  for name in ["app", "left", "app"] { runtime.initialize(name) }
  expect setup_log(edit runtime) == "base right left app"
  expect runtime.status("app") == :ready and runtime.status("unused") == :dormant
  expect runtime.status("absent") is none
}

test "the module that a cycle is entered by is set up last" {
  (entry, order) = each(("a", "c b a"), ("b", "a c b"), ("c", "b a c"))
  var runtime = runtime_of([
    ("a", logging("a", ["a", "b"])),
    ("b", logging("b", ["c"])),
    ("c", logging("c", ["a"])),
  ])

  runtime.initialize(entry)
  expect setup_log(edit runtime) == order
}

test "a failed setup runs once, and gives every importer the same error" {
  var runtime = runtime_of([
    ("first", logging("first", ["before", "bad", "after"])),
    ("second", logging("second", ["bad"])),
    ("before", logging("before")),
    ("bad", logging_then_throwing("bad")),
    ("after", logging("after")),
  ])

  for name in ["first", "second", "bad", "first"] {
    expect error_of(() => runtime.initialize(name)) == thrown_by("bad")
  }

  expect setup_log(edit runtime) == "before bad"
  expect runtime.status("before") == :ready and runtime.status("after") == :dormant
}

test "a failure reaches the members of its cycle that had already finished" {
  var runtime = runtime_of([
    ("a", logging_then_throwing("a", ["b"])),
    ("b", logging("b", ["c"])),
    ("c", logging("c", ["a", "outside"])),
    ("outside", logging("outside")),
  ])

  for name in ["a", "b", "c"] {
    expect error_of(() => runtime.initialize(name)) == thrown_by("a")
  }

  expect setup_log(edit runtime) == "outside c b a"
  expect runtime.status("outside") == :ready
}

test "a missing import fails its importer for good" {
  var runtime = runtime_of([("app", logging("app", ["absent"]))])
  for attempt in 0..2 {
    expect runtime.initialize("app") fails :missing_module(MissingModule {
      name: "absent",
      importer: "app",
    })

    if attempt == 0 { runtime.add("absent", logging("absent")) }
  }
}

test "a malformed setup fails like any other" {
  var bad = ModuleBuilder()
  bad.set_setup([:nil(0)])
  var runtime = runtime_of([("app", logging("app", ["bad"])), ("bad", bad)])
  expect runtime.initialize("app") fails :malformed(Malformed {
    module: "bad",
    function: "<setup>",
    defect: :runs_past_end,
  })

  expect runtime.status("bad") is some(:failed(_))
    and runtime.status("bad") == runtime.status("app")
}

test "two errors that print alike are kept apart" {
  var lib = ModuleBuilder()
  lib.export_as("boom", lib.function("boom", 1, [:throw(0)]))
  var runtime = runtime_of([("lib", lib), ("app", importing("b", importing("a")))])
  for (name, argument) in [("a", Instruction.int(1, 1)), ("b", :text(1, "1"))] {
    var built = ModuleBuilder()
    built.set_setup([:load(0, built.import_name("lib", "boom")), argument, :call(0, 0, 1), :ret(0)])
    runtime.add(name, built)
  }

  (number, text) = (Value.int(1), Value.of_text("1"))
  for (name, thrown) in [("b", text), ("a", number), ("app", number), ("b", text)] {
    error = try error_of(() => runtime.initialize(name))
    expect "{error}" == "in lib.boom: threw 1"
    expect error is :fault(at) and at.fault == :thrown(thrown)
  }
}

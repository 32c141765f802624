// Modules that ask to be set up late.

import lazylink { FaultAt, ModuleBuilder, Runtime }
import ./helpers/logged {
  counter, logging, logging_then_throwing, runtime_of, setup_log, thrown_by,
}
import ./helpers/modules { barrel, early_reader, forwarding, reader }
import ./helpers/outcomes { error_of, member }

test "a late module and its imports are set up by the first use, in the middle of a call" {
  var app = logging("app")
  bump = app.import_name("late", "bump")
  app.export_as("add", app.function("add", 1, [
    :load(1, bump),
    :call(1, 1, 0),
    :add(0, 0, 1),
    :ret(0),
  ]))
  var runtime = runtime_of([
    ("app", app),
    ("late", counter("late", ["heavy"], :late)),
    ("heavy", logging("heavy")),
  ])

  runtime.initialize("app")
  expect setup_log(edit runtime) == "app"
  expect runtime.call("app", "add", [:int(10)]) == :int(11)
  expect runtime.call("app", "add", [:int(10)]) == :int(12)
  expect setup_log(edit runtime) == "app heavy late"
}

test "a forwarded name sets up the late modules that it passes through, and no others" {
  var runtime = runtime_of([
    ("index", barrel(["other", "middle"])),
    ("other", logging("other", [], :late)),
    ("middle", forwarding(logging("middle", [], :late), "total", "owner", "count")),
    ("owner", counter("owner", [], :late)),
  ])

  expect runtime.get("index", "total") == :int(0)
  expect setup_log(edit runtime) == "middle owner"
}

test "a late module's failure goes to each use of it, and only fails an importer's own setup" {
  var runtime = runtime_of([
    ("late", logging_then_throwing("late", [], :late)),
    ("patient", reader("late", "x")),
    ("hasty", early_reader("late", "x")),
  ])

  for _ in 0..2 {
    expect error_of(() => runtime.initialize("hasty")) == thrown_by("late")
    expect error_of(() => runtime.call("patient", "read")) == thrown_by("late")
  }

  expect runtime.status("patient") == :ready and setup_log(edit runtime) == "late"
}

test "a late setup fails for good if its callers have left it too few registers" {
  var late = ModuleBuilder(:late), app = ModuleBuilder()
  late.export_as("x", late.variable("x"))
  late.set_setup([:int(9, 7), :store(:variable(0), 9), :ret(9)])
  app.export_as("f", app.function("f", 0, [:load(94, app.import_name("late", "x")), :ret(94)]))
  var runtime = Runtime(max_registers: 100)
  runtime.add("late", late)
  runtime.add("app", app)

  full = FaultAt { function: member("late", "<setup>"), fault: :stack_full }
  expect error_of(() => runtime.call("app", "f")) == :fault(full)
  expect error_of(() => runtime.get("late", "x")) == :fault(full)
}

test "an import that was linked before a late module failed gives its error afterward" {
  var runtime = runtime_of([
    (
      "late",
      forwarding(logging_then_throwing("late", ["app"], :late), "count", "counter", "count"),
    ),
    ("app", early_reader("late", "count")),
    ("counter", counter("counter")),
  ])

  expect error_of(() => runtime.initialize("late")) == thrown_by("late")
  expect runtime.status("app") == :ready
  expect error_of(() => runtime.call("app", "read")) == thrown_by("late")
}

test "a module that's used before its turn in a cycle is set up then" {
  var runtime = runtime_of([
    ("index", barrel(["hasty", "between", "counter"])),
    ("hasty", early_reader("index", "count")),
    ("between", logging("between")),
    ("counter", counter("counter")),
  ])

  runtime.initialize("index")
  expect setup_log(edit runtime) == "counter between"
}

// Requests that a host function makes of its own runtime.

import lazylink { ModuleBuilder }
import ./helpers/modules { barrel, caller, calling, constant, copying, reader, throwing }
import ./helpers/outcomes { outcome, outcome_of_initializing, status_of, trace_of }
import ./helpers/sys { Action, attempt, host_log, hosted, scripted, want }

test "a setup loads one module that fails and one that doesn't, and carries on" {
  var app = ModuleBuilder()
  (first, second) = (app.variable("first"), app.variable("second"))
  app.export_as("first", first)
  app.export_as("second", second)
  load_bad = calling(edit app, "index", "load", ["bad"]) + [:store(first, 0)]
  load_good = calling(edit app, "index", "load", ["good"]) + [:store(second, 0)]
  app.set_setup(load_bad + load_good + [:ret(0)])

  var runtime = hosted([("app", app)])
  runtime.host.plugins["bad"] = throwing(1)
  runtime.host.plugins["good"] = ModuleBuilder()
  runtime.initialize("app")
  expect runtime.get("app", "first") == :bool(false) and runtime.get("app", "second") == :bool(true)
  expect status_of(runtime, "good") == "ready"
  expect status_of(runtime, "bad") == "in bad.<setup>: threw 1"
  expect trace_of(edit runtime).has("need good: the host asked for it")
}

test "an early read names the cycle, with the host module in it" {
  var runtime = hosted([("a", scripted([want("b", "y"), :store_3])), ("b", copying("y", "a", "x"))])
  error = "a.x was read before it was initialized, in the cycle a -> sys -> b -> a"
  expect outcome_of_initializing(edit runtime, "a") == error
  expect status_of(runtime, "a") == error and status_of(runtime, "b") == error
}

test "a variable that a setup has stored can be read while it's under way" {
  var runtime = hosted([("a", scripted([:store_3, want("b", "y")])), ("b", copying("y", "a", "x"))])
  runtime.initialize("a")
  expect runtime.read(runtime.host.links["b.y"]) == :int(3)
  expect status_of(runtime, "a") == "ready" and status_of(runtime, "b") == "ready"
  expect trace_of(edit runtime).filter(line => line.starts_with("start")) == ["start a", "start b"]
}

test "a cycle has the forwarders on the way into the host, and whatever its request reached" {
  (action, cycle) = each(
    (attempt("a", "x"), "a -> sys -> a"),
    (attempt("all", "x"), "a -> sys -> all -> a"),
    (attempt("reader", "read"), "a -> sys -> reader -> a"),
    (attempt("wanter", "f"), "a -> sys -> wanter -> index -> sys -> a"),
  )

  var runtime = hosted([
    ("a", scripted([action, :store_3])),
    ("all", barrel(["a"])),
    ("reader", reader("a", "x")),
    ("wanter", caller("index", "want", ["a", "x"])),
  ])

  runtime.initialize("a")
  expect host_log(runtime) == ["a.x was read before it was initialized, in the cycle {cycle}"]
}

test "a setup that's under way says so, and initializing it does nothing" {
  var app = reader("sys", "level")
  app.import_module("a")
  actions: List<Action> = [
    :call("load", "app"),
    :call("load", "a"),
    :call("status", "app"),
    :call("status", "a"),
    attempt("app", "read"),
  ]
  var runtime = hosted([("app", app), ("a", scripted(actions))])
  runtime.initialize("app")
  expect host_log(runtime) == ["waiting", "running", "1"]
  expect trace_of(edit runtime).filter(line => line.starts_with("start"))
    == ["start a", "start app"]
}

test "the trace gives a host function's requests the same reasons as the host's others" {
  var runtime = hosted([
    ("a", scripted([want("all", "z"), attempt("reader", "read")])),
    ("all", barrel(["late"])),
    ("late", constant("z", 9, :late)),
    ("reader", reader("late", "z")),
  ])

  runtime.initialize("a")
  expect trace_of(edit runtime).filter(line => line.contains("the host")) == [
    "need a: the host asked for it",
    "need all: the host asked for it",
    "need late: the host used all.z",
    "need reader: the host asked for it",
    "decode reader.read: the host called it",
  ]
}

test "an outer setup that fails takes only its importers with it, even after an inner failure" {
  timing = each(lazylink.Timing.all)
  var runtime = hosted([
    (
      "a",
      scripted([:store_3, want("b", "y"), :call("load", "bad"), want("c", "z"), :throw_2], timing),
    ),
    ("b", copying("y", "a", "x")),
    ("bad", throwing(1, barrel(["b"]))),
    ("c", constant("z", 9)),
  ])

  error = "in a.<setup>: threw 2"
  expect outcome_of_initializing(edit runtime, "a") == error
  expect status_of(runtime, "b") == if timing is :late { "ready" } else { error }
  expect status_of(runtime, "bad") == "in bad.<setup>: threw 1"
    and status_of(runtime, "c") == "ready"
}

test "a kept link gives the error of a module that failed with an outer setup" {
  var runtime = hosted([
    ("a", scripted([:store_3, want("b", "y"), want("c", "z"), :throw_2])),
    ("b", copying("y", "a", "x")),
    ("c", constant("z", 9)),
  ])

  error = "in a.<setup>: threw 2"
  expect outcome_of_initializing(edit runtime, "a") == error
  expect status_of(runtime, "a") == error and status_of(runtime, "b") == error
  expect outcome(() => runtime.read(runtime.host.links["b.y"])) == error
  expect status_of(runtime, "c") == "ready" and runtime.read(runtime.host.links["c.z"]) == :int(9)
}

test "so does a link that only passes through that module, or that's to a function" {
  var middle = barrel(["c", "sys"])
  middle.import_module("a")
  var late = ModuleBuilder(:late)
  late.forward_all("c")
  late.import_module("a")
  actions = [
    want("middle", "z"),
    want("middle", "log"),
    want("outside", "z"),
    want("c", "z"),
    :throw_2,
  ]
  var runtime = hosted([
    ("a", scripted(actions)),
    ("middle", middle),
    ("outside", barrel(["late"])),
    ("late", late),
    ("c", constant("z", 9)),
  ])

  error = outcome_of_initializing(edit runtime, "a")
  expect error == "in a.<setup>: threw 2" and status_of(runtime, "outside") == "ready"
  expect runtime.host.links.map((_, link) => outcome(() => runtime.read(link)))
    == [error, error, error, "9"]
}

test "an importer that's waiting only fails when it comes to the module that a request failed" {
  var runtime = hosted([
    ("app", barrel(["x", "y"])),
    ("x", scripted([:call("load", "y"), :call("status", "app")])),
    ("y", throwing(1)),
  ])

  expect outcome_of_initializing(edit runtime, "app") == "in y.<setup>: threw 1"
  expect host_log(runtime) == ["waiting"] and status_of(runtime, "x") == "ready"
}

test "a request's error only undoes the links that could lead to what it failed" {
  var tools = reader("sys", "level")
  tools.export_as("throw", tools.function("throw", 0, [:load(0, :imported(0)), :throw(0)]))
  actions: List<Action> = [
    attempt("tools", "throw"),
    :call("load", "bad"),
    attempt("tools", "throw"),
  ]
  var runtime = hosted([("a", scripted(actions)), ("tools", tools), ("bad", throwing(1))])
  runtime.initialize("a")
  expect host_log(runtime) == ["in tools.throw: threw 1", "in tools.throw: threw 1"]
  expect trace_of(edit runtime).count(line => line.starts_with("link sys.level")) == 1
}

// down(n) is 0 if n is 0, and otherwise 1 + apply(down, n - 1). It has five registers.
fn counting_down() -> ModuleBuilder {
  var app = ModuleBuilder()
  down = app.declare("down")
  app.define(down, 1, [
    :int(4, 1),
    :less(1, 0, 4),
    :jump_if(1, 8),
    :load(1, app.import_name("index", "apply")),
    :load(2, down),
    :subtract(3, 0, 4),
    :call(0, 1, 2),
    :add(0, 0, 4),
    :ret(0),
  ])

  app.export_as("down", down)
  app
}

test "200 host calls can be in progress, and one more doesn't reach the host" {
  var runtime = hosted([("app", counting_down())])
  expect runtime.call("app", "down", [:int(200)]) == :int(200)
  expect outcome(() => runtime.call("app", "down", [:int(201)]))
    == "in sys.apply: too many host calls are in progress"
  expect runtime.host.calls.size == 400
  expect runtime.call("app", "down", [:int(3)]) == :int(3)
  expect runtime.call("app", "down", [:int(200)]) == :int(200)
}

test "inner and outer calls share the limit on registers" {
  var runtime = hosted([("app", counting_down())], max_registers: 10 * (5 + 2) + 5)
  expect outcome(() => runtime.call("app", "down", [:int(11)]))
    == "in app.down: the calls need more registers than max_registers allows"
  expect runtime.call("app", "down", [:int(10)]) == :int(10)
}

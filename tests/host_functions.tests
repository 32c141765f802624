// Calls of host functions that make no requests of their own.

import lazylink { HostModule, ModuleBuilder, Runtime, Value }
import ./helpers/modules { barrel, caller, calling, forwarding, reader }
import ./helpers/outcomes {
  error_of, member, outcome, outcome_of_initializing, status_of, trace_of,
}
import ./helpers/sys { hosted }

test "setups call the host in order, and the trace only has the links to it" {
  var config = ModuleBuilder(:late)
  rate = config.variable("rate")
  config.export_as("rate", rate)
  config.set_setup(
    calling(edit config, "index", "log", ["b"]) + [:int(0, 7), :store(rate, 0), :ret(0)]
  )

  var app = ModuleBuilder()
  app.set_setup(
    calling(edit app, "index", "log", ["a"]) + [
      :load(0, :imported(0)),
      :load(1, app.import_name("config", "rate")),
      :call(0, 0, 1),
      :ret(0),
    ]
  )

  var runtime = hosted([("config", config), ("app", app)])
  for _ in 0..2 { runtime.initialize("app") }
  expect runtime.host.log == [Value.of_text("a"), Value.of_text("b"), :int(7)]
  expect trace_of(edit runtime).filter(line => line.contains("sys")) == [
    "link index.log to sys.log: app.<setup> used it",
    "link index.log to sys.log: config.<setup> used it",
  ]
}

test "the host can store into its variable, but not into its function or a script's variable" {
  var app = reader("index", "level")
  app.export_as("own", app.variable("own"))
  var runtime = hosted([("app", app)])
  expect runtime.call("app", "read") == :int(1)
  link = runtime.link("index", "level")
  runtime.store("sys", "level", :int(5))
  expect runtime.call("app", "read") == :int(5) and runtime.read(link) == :int(5)
  for (module, name) in [("sys", "log"), ("app", "own")] {
    expect error_of(() => runtime.store(module, name, :nil))
      == :not_a_host_variable(member(module, name))
  }

  expect runtime.store("sys", "<answer>", :nil) fails :missing_export(_)
  expect runtime.call("sys", "log", [:int(1)]) == :nil and runtime.get("app", "own") fails :unset(_)
}

test "a refusal fails a setup and its importers for good" {
  var runtime =
    hosted([("a", caller("index", "fetch", ["x"], in_setup: true)), ("b", barrel(["a"]))])
  for module in ["b", "a", "b"] {
    expect outcome_of_initializing(edit runtime, module)
      == "in sys.fetch: the host refused: no such file"
  }

  expect runtime.host.calls == ["sys.fetch(x)"] and status_of(runtime, "sys") == "ready"
}

test "the wrong number of arguments doesn't reach the host" {
  var app = ModuleBuilder()
  app.export_as(
    "g",
    app.function("g", 0, calling(edit app, "index", "log", ["a", "b"]) + [:ret(0)]),
  )
  var runtime = hosted([("app", app)])
  expect outcome(() => runtime.call("app", "g")) == "in app.g: expected 1 argument, but was given 2"
  expect outcome(() => runtime.call("index", "log"))
    == "in sys.log: expected 1 argument, but was given 0"
  expect runtime.host.calls.is_empty()
  expect runtime.call("index", "log", [:int(4)]) == :nil and runtime.host.log == [:int(4)]
}

test "the host is told its own names for the function, and gets every argument" {
  count = each(0, 1, 3, 255)
  var tools = HostModule()
  tools.function("pick", u8(count))
  texts = List.filled_by(count, number => "é".repeat(number))
  var runtime = hosted([
    ("renamer", forwarding(ModuleBuilder(), "choose", "tools", "pick")),
    ("app", caller("renamer", "choose", texts.map(text => text[..]))),
  ])

  runtime.add_host_module("tools", tools)
  expect "{runtime.call("app", "f")}" == (texts.last() else "nil")
  expect runtime.host.calls == ["tools.pick({texts.join(", ")})"]
}

test "a host function is a value, and can return any value" {
  var app = ModuleBuilder()
  app.export_as("run", app.function("run", 2, [:call(2, 0, 0), :equal(3, 1, 2), :ret(3)]))
  var runtime = hosted([("app", app)])
  last = runtime.get("index", "last")
  :function(log) = runtime.get("sys", "log") else panic("log is a function")
  for given in [
    last,
    :nil,
    :bool(true),
    :int(-1),
    Value.of_text("a"),
    Value.of_text("a".repeat(40)),
  ] {
    expect runtime.call_function(log, [given]) == :nil
    expect runtime.call("app", "run", [last, given]) == :bool(true)
  }

  runtime.store("sys", "level", last)
  expect runtime.call("sys", "level") == runtime.call("sys", "last")
}

test "another runtime's function is refused as an answer" {
  var runtime = hosted([("app", caller("sys", "last", in_setup: true))]), other = hosted([])
  runtime.host.log.push(other.get("sys", "last"))
  expect runtime.call("sys", "last") fails :foreign_function
  expect runtime.initialize("app") fails :foreign_function
  runtime.host.log.clear()
  expect runtime.call("sys", "last") == :nil and runtime.initialize("app") fails :foreign_function
}

test "a runtime that was made without a host refuses each call" {
  var sys = HostModule(), runtime = Runtime()
  sys.function("f", 0)
  runtime.add_host_module("sys", sys)
  expect outcome(() => runtime.call("sys", "f"))
    == "in sys.f: the host refused: the runtime was made without a host"
}

// What the host is told, which also shows what work was put off.

import lazylink { ModuleBuilder, Need, Runtime, Timing }
import ./helpers/logged { counter, logging, logging_then_throwing, runtime_of, thrown_by }
import ./helpers/modules { forwarding, reader }
import ./helpers/outcomes { error_of, member, trace_of }

test "each piece of work is done by its first use, and never again" {
  var runtime = runtime_of([("app", reader("late", "count")), ("late", counter("late", [], :late))])
  expect trace_of(edit runtime) == []

  runtime.initialize("app")
  expect trace_of(edit runtime) == [
    "need app: the host asked for it",
    "open app",
    "skip late: app imports it, but it's late",
    "start app",
    "finish app",
  ]

  _ = runtime.call("app", "read")
  expect trace_of(edit runtime) == [
    "decode app.read: the host called it",
    "need late: app.read used late.count",
    "open late",
    "need log: late imports it",
    "open log",
    "start log",
    "finish log",
    "start late",
    "link log.note to log.note: late.<setup> used it",
    "decode log.note: late.<setup> called it",
    "finish late",
    "link late.count to late.n: app.read used it",
  ]

  _ = runtime.call("app", "read")
  expect trace_of(edit runtime) == []
}

test "the trace shows where a cycle was cut, and everyone that a failure reached" {
  var runtime = runtime_of([("a", logging_then_throwing("a", ["b"])), ("b", logging("b", ["a"]))])
  expect error_of(() => runtime.initialize("a")) == thrown_by("a")
  expect trace_of(edit runtime).filter(line => not line.contains("log")) == [
    "need a: the host asked for it",
    "open a",
    "need b: a imports it",
    "open b",
    "skip a: b imports it in a cycle",
    "start b",
    "finish b",
    "start a",
    "fail a: in a.<setup>: threw oops",
    "fail b: in a.<setup>: threw oops",
  ]

  expect error_of(() => runtime.initialize("b")) == thrown_by("a")
  expect trace_of(edit runtime) == []
}

// `config` is late, and `index` forwards all of it. `shop` exports its `rate` as `price`, and `app`
// has a function `f` that reads it.
fn with_config(index_timing: Timing = :eager) -> Runtime {
  var config = ModuleBuilder(:late), index = ModuleBuilder(index_timing), app = ModuleBuilder()
  rate = config.variable("rate")
  config.set_setup([:int(0, 7), :store(rate, 0), :ret(0)])
  config.export_as("rate", rate)
  config.export_as("get_rate", config.function("get_rate", 0, [:load(0, rate), :ret(0)]))
  index.forward_all("config")
  app.export_as("f", app.function("f", 0, [:load(0, app.import_name("index", "rate")), :ret(0)]))
  shop = forwarding(ModuleBuilder(), "price", "index", "rate")
  runtime_of([("config", config), ("index", index), ("shop", shop), ("app", app)])
}

fn needs_of(edit runtime: Runtime) -> List<Text> {
  trace_of(edit runtime).filter(line => line.starts_with("need "))
}

test "a late module behind a forward is needed by the name that the host used" {
  var runtime = with_config()
  if each(false, true) {
    link = runtime.link("index", "rate")
    expect runtime.read(link) == :int(7)
  } else {
    expect runtime.get("index", "rate") == :int(7)
  }

  expect needs_of(edit runtime)
    == ["need index: the host asked for it", "need config: the host used index.rate"]
}

test "a call gives the name that the host used, even if the forwarder was set up before" {
  var runtime = with_config()
  runtime.initialize("index")
  expect runtime.call("index", "get_rate") == :int(7)
  expect needs_of(edit runtime)
    == ["need index: the host asked for it", "need config: the host used index.get_rate"]
}

test "each late module on the route is needed by the name that the host used" {
  var runtime = with_config(:late)
  expect runtime.get("shop", "price") == :int(7)
  expect needs_of(edit runtime) == [
    "need shop: the host asked for it",
    "need index: the host used shop.price",
    "need config: the host used shop.price",
  ]
}

test "the host can read the module and the name that it used as values" {
  var runtime = with_config()
  _ = runtime.get("shop", "price")
  expect runtime.take_trace().last_where(event => event is :needed(_))
    == :needed(Need { module: "config", reason: :host_used(member("shop", "price")) })
}

test "a late module that the host named was asked for" {
  var runtime = with_config()
  expect runtime.get("config", "rate") == :int(7)
  expect needs_of(edit runtime) == ["need config: the host asked for it"]
}

test "a late module behind a forward that a function used is needed by that function" {
  var runtime = with_config()
  expect runtime.call("app", "f") == :int(7)
  expect needs_of(edit runtime) == [
    "need app: the host asked for it",
    "need index: app imports it",
    "need config: app.f used index.rate",
  ]
}

test "a sound module's link is traced again after a setup that used it fails" {
  var runtime = runtime_of([("source", counter("source")), ("lib", reader("source", "count"))])
  for name in ["first", "second"] {
    var plugin = ModuleBuilder()
    plugin.set_setup([:load(0, plugin.import_name("lib", "read")), :call(0, 0, 0), :throw(0)])
    runtime.add(name, plugin)
    expect runtime.initialize(name) fails :fault(_)
  }

  for _ in 0..2 { expect runtime.call("lib", "read") == :int(0) }
  expect runtime.take_trace().count(event => "{event}".starts_with("link source.count")) == 3
}

// The limit on the size of a join's result.

import lazylink { HostModule, ModuleBuilder, Runtime, Value }
import tasks
import ./helpers/modules { reader }
import ./helpers/outcomes { outcome }

// f() doubles its text forever, and keeps the last one in `last`. glue(a, b) joins its arguments.
fn application() -> ModuleBuilder {
  var app = ModuleBuilder()
  last = app.variable("last")
  app.export_as("last", last)
  app.export_as("f", app.function("f", 0, [
    :text(0, "x"),
    :join(0, 0, 0),
    :store(last, 0),
    :jump(1),
  ]))
  app.export_as("glue", app.function("glue", 2, [:join(0, 0, 1), :ret(0)]))
  app.export_as("constant", app.function("constant", 0, [:text(0, "0123456789"), :ret(0)]))
  app
}

fn glue(edit runtime: Runtime, a: Value, b: Value) -> Text {
  outcome(() => runtime.call("app", "glue", [a, b]))
}

test "a loop that joins a text to itself gives an error, and the runtime stays usable" {
  limit: Size? = each(none, 25, 26, 1000)
  fault = if limit == 25 { "the step limit was reached" } else { "the text would be too long" }
  tasks.isolated(limits: tasks.Limits { memory: 200 << 20 }, () => {
    var runtime = Runtime()
    runtime.add("app", application())
    runtime.set_step_limit(limit)
    expect outcome(() => runtime.call("app", "f")) == "in app.f: {fault}"
    expect runtime.get("app", "last") is :text(last) and last.size == 67_108_864
    expect glue(edit runtime, :int(1), :int(2)) == "12"
  })
}

fn sized(max_text_size: Size) -> Runtime {
  var runtime = Runtime(max_text_size: max_text_size)
  runtime.add("app", application())
  runtime
}

test "a join of any two values is made if its bytes fit, and otherwise refused" {
  max_size = each(0..=64)
  var runtime = sized(max_size)
  var values: List<Value> = [:nil, :bool(false), :int(0), :int(123), :int(Int.min_value())]
  values.push(runtime.get("app", "f"))
  for size in [0, 1, 29, 30, 31, 300] { values.push(Value.of_text("a".repeat(size))) }
  values.push(Value.of_text("ééé"))
  for a in values {
    for b in values {
      if "{a}{b}".size <= max_size {
        expect runtime.call("app", "glue", [a, b]) == Value.of_text("{a}{b}")
      } else {
        expect runtime.call("app", "glue", [a, b]) fails :fault(at) and at.fault is :text_too_long
      }
    }
  }
}

test "the size counts bytes, and only applies to joins" {
  var runtime = sized(5)
  too_long = "in app.glue: the text would be too long"
  expect glue(edit runtime, Value.of_text("abc"), Value.of_text("de")) == "abcde"
  expect glue(edit runtime, Value.of_text("abc"), Value.of_text("def")) == too_long
  expect glue(edit runtime, Value.of_text("ééé"), Value.of_text("")) == too_long
  expect glue(edit runtime, :int(123), :int(456)) == too_long
  expect runtime.call("app", "constant") == Value.of_text("0123456789")
}

test "a setup whose join is too long fails, with its importer" {
  var runtime = sized(5), lib = ModuleBuilder(), user = ModuleBuilder()
  lib.set_setup([:text(0, "abc"), :text(1, "def"), :join(0, 0, 1), :ret(0)])
  user.import_module("lib")
  runtime.add("lib", lib)
  runtime.add("user", user)
  for module in ["lib", "user"] {
    expect runtime.initialize(module) fails error
      and "{error}" == "in lib.<setup>: the text would be too long"
  }
}

test "with a size of 0, a host variable's texts are read whole, and only empty texts are joined" {
  (first, second) = (Value.of_text("a".repeat(40)), Value.of_text("b".repeat(40)))
  var runtime = sized(0), sys = HostModule()
  sys.variable("motto", first)
  runtime.add_host_module("sys", sys)
  runtime.add("reader", reader("sys", "motto"))
  expect runtime.call("reader", "read") == first
  runtime.store("sys", "motto", second)
  expect runtime.call("reader", "read") == second

  empty = Value.of_text("")
  expect runtime.call("app", "glue", [empty, empty]) == empty
  expect glue(edit runtime, empty, :nil) == "in app.glue: the text would be too long"
}

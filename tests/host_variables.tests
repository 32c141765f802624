// Host modules, and the variables that the host stores into.

import lazylink { HostModule, ModuleBuilder, Runtime, Value }
import ./helpers/logged { counter, logging_then_throwing, runtime_of }
import ./helpers/modules { barrel, forwarding, reader }
import ./helpers/outcomes { error_of, member, trace_of }

fn with_level(first: Value = :int(1)) -> HostModule {
  var sys = HostModule()
  sys.variable("name", Value.of_text("demo"))
  sys.variable("level", first)
  sys
}

// `index` forwards all of `sys`, and `app.read()` returns its import of `level` from there.
fn reading_level(modules: [(Str, ModuleBuilder)] = []) -> Runtime {
  var runtime = runtime_of(modules)
  runtime.add("index", barrel(["sys"]))
  runtime.add("app", reader("index", "level"))
  runtime.add_host_module("sys", with_level())
  runtime
}

test "every import and link shows a stored value at once" {
  var runtime =
    reading_level([("renamer", forwarding(ModuleBuilder(), "volume", "index", "level"))])
  expect runtime.call("app", "read") == :int(1)
  links = [runtime.link("index", "level"), runtime.link("renamer", "volume")]
  (short, long) = (Value.of_text("é"), Value.of_text("a".repeat(31)))
  for given in [:int(5), short, long, :nil, long, runtime.get("app", "read"), :bool(true), short] {
    runtime.store("sys", "level", given)
    expect runtime.call("app", "read") == given and links.all(link => runtime.read(link) == given)
    expect runtime.get("sys", "name") == Value.of_text("demo")
  }
}

test "storing into anything else is an error, and changes nothing" {
  var runtime = reading_level([("counter", counter("counter"))])
  if each(true, false) { runtime.initialize("counter") }
  _ = runtime.take_trace()
  for (module, name) in [("counter", "count"), ("counter", "bump"), ("index", "level")] {
    expect error_of(() => runtime.store(module, name, :nil))
      == :not_a_host_variable(member(module, name))
  }

  expect runtime.store("sys", "volume", :nil) fails :missing_export(_)
  expect runtime.store("nowhere", "level", :nil) fails :missing_module(_)
  expect runtime.take_trace().is_empty()
  expect runtime.get("counter", "count") == :int(0) and runtime.get("sys", "level") == :int(1)
}

test "a host module's name can be ambiguous" {
  var other = ModuleBuilder()
  other.export_as("level", other.variable("level"))
  var runtime = reading_level([("other", other), ("both", barrel(["sys", "other"]))])
  expect "{try error_of(() => runtime.get("both", "level"))}"
    == "both.level is ambiguous: it could be sys.level or other.level"

  var twice = with_level()
  twice.variable("level", :nil)
  runtime.add_host_module("twice", twice)
  expect runtime.get("twice", "level") fails :ambiguous(_)
  expect runtime.store("twice", "level", :nil) fails :ambiguous(_)
}

test "a host module can't share its name with another module" {
  var runtime = reading_level()
  expect runtime.add_host_module(each("sys", "app"), with_level(:nil)) fails :duplicate_module(_)
  expect runtime.add("sys", ModuleBuilder()) fails :duplicate_module("sys")
  expect runtime.call("app", "read") == :int(1)
}

test "a host module is ready at once, never fails, and is only traced as a link's target" {
  var runtime = reading_level([("bad", logging_then_throwing("bad", ["sys"]))])
  expect runtime.status("sys") is some(:ready)
  runtime.initialize("sys")
  expect runtime.initialize("bad") fails :fault(_)
  expect runtime.status("sys") is some(:ready) and runtime.call("app", "read") == :int(1)
  expect trace_of(edit runtime).filter(line => line.contains("sys"))
    == ["link index.level to sys.level: app.read used it"]
}

test "another runtime's function is refused as a variable's value" {
  var runtime = reading_level(), other = reading_level()
  foreign = other.get("app", "read")
  expect runtime.get("app", "read") != foreign
  expect runtime.store("sys", "level", foreign) fails :foreign_function
  expect runtime.add_host_module("second", with_level(foreign)) fails :foreign_function
  expect runtime.get("sys", "level") == :int(1) and runtime.status("second") is none
}

// Imports as direct, live references.

import lazylink { ModuleBuilder }
import ./helpers/logged { counter, runtime_of, thrown_by }
import ./helpers/modules { early_reader, reader }
import ./helpers/outcomes { error_of, member }

test "an import and a host's link both follow the exporter's variable" {
  var runtime = runtime_of([("counter", counter("counter")), ("app", reader("counter", "count"))])
  link = runtime.link("counter", "count")
  for count in 0..3 {
    expect runtime.call("app", "read") == :int(count) and runtime.read(link) == :int(count)
    _ = runtime.call("counter", "bump")
  }
}

test "an import of a name that isn't exported only fails when it's used" {
  var runtime = runtime_of([("counter", counter("counter")), ("app", reader("counter", "n"))])
  runtime.initialize("app")
  expect runtime.call("app", "read") fails :missing_export(member("counter", "n"))
  expect runtime.status("app") == :ready
}

test "in a cycle, a function can be imported before its module's setup has run" {
  var runtime = runtime_of([("a", counter("a", ["b"])), ("b", early_reader("a", "bump"))])
  expect runtime.get("a", "bump") == runtime.call("b", "read")
}

test "a function that a failed module gave away gives that module's error" {
  var hooks = ModuleBuilder()
  hook = hooks.variable("hook")
  hooks.export_as("hook", hook)
  hooks.export_as("add", hooks.function("add", 1, [:store(hook, 0), :call(0, 0, 0), :ret(0)]))

  var plugin = ModuleBuilder()
  add = plugin.import_name("hooks", "add")
  callback = plugin.function("callback", 0, [:ret(0)])
  plugin.set_setup([:load(0, add), :load(1, callback), :call(0, 0, 1), :text(0, "oops"), :throw(0)])

  var runtime = runtime_of([("hooks", hooks), ("plugin", plugin)])
  expect error_of(() => runtime.initialize("plugin")) == thrown_by("plugin")
  expect error_of(() => runtime.call("hooks", "hook")) == thrown_by("plugin")
  escaped = runtime.get("hooks", "hook")
  expect error_of(() => runtime.call("hooks", "add", [escaped])) == thrown_by("plugin")
}

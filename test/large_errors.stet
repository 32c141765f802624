// Fails thousands of plugins with one large error, in 50 MB. tests/memory.tests has smaller ones.

import lazylink { ModuleBuilder, Runtime }
import tasks

fn main() {
  limits = tasks.Limits { memory: 50 << 20 }
  clash = tasks.isolated(limits: limits, () => last_error(with_clash(10_000), 10_000))
  if not clash.starts_with(
    "index.version is ambiguous: it could be part0.version or part1.version"
  ) {
    panic("the plugins failed with another error than the clash")
  }

  cycle = tasks.isolated(limits: limits, () => last_error(with_ring(5000), 5000))
  if not cycle.ends_with("ring4998 -> ring4999 -> ring0") {
    panic("the plugins failed with another error than the cycle")
  }
}

// Initializes this many plugins that import `config`.
fn last_error(take runtime: Runtime, count: Size) -> Text {
  var plugin = ModuleBuilder()
  plugin.import_module("config")
  for number in 0..count {
    runtime.add("plugin{number}", plugin)
    runtime.initialize("plugin{number}") catch _ { continue }
    panic("each plugin fails")
  }

  match runtime.status("plugin{count - 1}") {
    some(:failed(error)) => "{error.value}"
    else => panic("a plugin fails for good")
  }
}

fn reading(source: Str, name: Str) -> ModuleBuilder {
  var built = ModuleBuilder()
  built.set_setup([:load(0, built.import_name(source, name)), :ret(0)])
  built
}

fn with_clash(count: Size) -> Runtime {
  var runtime = Runtime(), index = ModuleBuilder(), part = ModuleBuilder()
  part.export_as("version", part.function("version", 0, [:ret(0)]))
  for number in 0..count {
    runtime.add("part{number}", part)
    index.forward_all("part{number}")
  }

  runtime.add("index", index)
  runtime.add("config", reading("index", "version"))
  runtime
}

fn with_ring(count: Size) -> Runtime {
  var runtime = Runtime()
  for number in 0..count {
    var built = reading("ring{(number + 1) % count}", "x")
    built.export_as("x", built.variable("x"))
    runtime.add("ring{number}", built)
  }

  runtime.add("config", reading("ring0", "x"))
  runtime
}

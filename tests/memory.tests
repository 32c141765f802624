// Programs that need little memory, and would take gigabytes if the runtime kept what it needn't.

import lazylink { Host, Instruction, ModuleBuilder, Runtime, Value }
import tasks
import ./helpers { barrel, counter, early_reader, error_of, runtime_of }

fn within_megabytes<T: Copy + Owned, E: Copy + Owned>(
  megabytes: Size,
  work: fn() -> T fails E,
) -> T {
  tasks.isolated(limits: tasks.Limits { memory: megabytes << 20 }, work)
}

// Texts.

fn call_once(code: [Instruction], argument: Int) -> Value {
  var app = ModuleBuilder(), runtime = Runtime()
  app.export_as("f", app.function("f", 1, code))
  runtime.add("app", app)
  runtime.call("app", "f", [:int(argument)])
}

test "a recursion that joins a line to each answer only needs memory for the last" {
  set_time_limit(120s)
  line = "x".repeat(50)
  report: List<Instruction> = [
    :int(1, 0),
    :equal(1, 0, 1),
    :jump_unless(1, 5),
    :text(0, ""),
    :ret(0),
    :load(1, :function(0)),
    :int(2, 1),
    :subtract(2, 0, 2),
    :call(0, 1, 1),
    :text(1, line),
    :join(0, 0, 1),
    :ret(0),
  ]

  expect within_megabytes(20, () => "{call_once(report, 20_000)}") == line.repeat(20_000)
}

// Errors. The host is given a copy for each plugin, which takes time, so these programs are small.
// Even so, keeping each copy would take several times their limit.

const count = 1000

fn importing(source: Str) -> ModuleBuilder {
  var built = ModuleBuilder()
  built.import_module(source)
  built
}

// `index.version` could be any of `count` functions.
fn add_clash<H: Owned>(edit runtime: Runtime<H>) {
  parts = List.filled_by(count, number => "part{number}")
  for name in parts {
    var part = ModuleBuilder()
    part.export_as("version", part.function("version", 0, [:ret(0)]))
    runtime.add(name, part)
  }

  runtime.add("index", barrel(parts.map(name => name[..])))
}

// `ring0.count` is read too early, in a ring of `count` modules.
fn add_ring<H: Owned>(edit runtime: Runtime<H>) {
  for number in 0..count - 1 {
    runtime.add("ring{number}", counter("", ["ring{number + 1}"]))
  }

  runtime.add("ring{count - 1}", early_reader("ring0", "count"))
}

// Adds `count` copies of the plugin, which all have to fail with one error. Returns its text.
fn shared_error<H: Host>(edit runtime: Runtime<H>, plugin: ModuleBuilder) -> Text {
  for number in 0..count { runtime.add("plugin{number}", plugin) }
  first = error_of(() => runtime.initialize("plugin0")) else panic("the plugin fails")
  for number in 1..count {
    expect error_of(() => runtime.initialize("plugin{number}")) == first
  }

  "{first}"
}

test "an ambiguous import's error is held once, however many plugins fail with it" {
  error = within_megabytes(10, () => {
    var runtime = runtime_of([("config", early_reader("index", "version"))])
    add_clash(edit runtime)
    shared_error(edit runtime, importing("config"))
  })

  sources = List.filled_by(count, number => "part{number}.version").join(" or ")
  expect error == "index.version is ambiguous: it could be {sources}"
}

test "so is a long cycle's" {
  error = within_megabytes(10, () => {
    var runtime = runtime_of([])
    add_ring(edit runtime)
    shared_error(edit runtime, importing("ring0"))
  })

  cycle = List.filled_by(count + 1, number => "ring{number % count}").join(" -> ")
  expect error == "ring0.count was read before it was initialized, in the cycle {cycle}"
}

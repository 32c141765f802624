// Programs that need little memory, and would take gigabytes if the runtime kept what it needn't.

import lazylink { Error, Host, Instruction, ModuleBuilder, Runtime, Value }
import tasks
import ./helpers/logged { runtime_of }
import ./helpers/modules { barrel, early_reader, importing }
import ./helpers/outcomes { error_of }
import ./helpers/sys { hosted, scripted, want }

fn within_megabytes<T: Copy + Owned, E: Copy + Owned>(
  megabytes: Size,
  work: fn() -> T fails E,
) -> T {
  tasks.isolated(limits: tasks.Limits { memory: megabytes << 20 }, work)
}

// Texts.

fn call_once(code: [Instruction], argument: Int) -> Value {
  var app = ModuleBuilder(), runtime = Runtime()
  app.export_as("f", app.function("f", 1, code))
  runtime.add("app", app)
  runtime.call("app", "f", [:int(argument)])
}

test "a recursion that joins a line to each answer only needs memory for the last" {
  set_time_limit(120s)
  line = "x".repeat(50)
  report: List<Instruction> = [
    :int(1, 0),
    :equal(1, 0, 1),
    :jump_unless(1, 5),
    :text(0, ""),
    :ret(0),
    :load(1, :function(0)),
    :int(2, 1),
    :subtract(2, 0, 2),
    :call(0, 1, 1),
    :text(1, line),
    :join(0, 0, 1),
    :ret(0),
  ]

  expect within_megabytes(20, () => "{call_once(report, 20_000)}") == line.repeat(20_000)
}

// Errors. The host is given a copy for each plugin, which takes time, so these programs are small.
// Even so, keeping each copy would take several times their limit.

const count = 1000

// `parts.version` could be any of `count` functions.
fn add_clash<H: Owned>(edit runtime: Runtime<H>) {
  parts = List.filled_by(count, number => "part{number}")
  for name in parts {
    var part = ModuleBuilder()
    part.export_as("version", part.function("version", 0, [:ret(0)]))
    runtime.add(name, part)
  }

  runtime.add("parts", barrel(parts.map(name => name[..])))
}

// `ring0.count` is read too early, in a ring of `count` modules.
fn add_ring<H: Owned>(edit runtime: Runtime<H>) {
  for number in 0..count - 1 {
    var built = importing("ring{number + 1}")
    built.export_as("count", built.variable("count"))
    runtime.add("ring{number}", built)
  }

  runtime.add("ring{count - 1}", early_reader("ring0", "count"))
}

// Adds `count` plugins, which are these in turn. Each has to fail with the same error as the first
// of its kind. Returns those errors.
fn shared_errors<H: Host>(edit runtime: Runtime<H>, plugins: [ModuleBuilder]) -> List<Text> {
  var errors = List<Error>()
  for number in 0..count {
    kind = number % plugins.size
    runtime.add("plugin{number}", plugins[kind])
    error = error_of(() => runtime.initialize("plugin{number}")) else panic("each plugin fails")
    if kind == errors.size { errors.push(error) } else { expect error == errors[kind] }
  }

  errors.map(error => "{error}")
}

test "an ambiguous import's error is held once, however many plugins fail with it" {
  errors = within_megabytes(10, () => {
    var runtime = runtime_of([("config", early_reader("parts", "version"))])
    add_clash(edit runtime)
    shared_errors(edit runtime, [importing("config")])
  })

  sources = List.filled_by(count, number => "part{number}.version").join(" or ")
  expect errors == ["parts.version is ambiguous: it could be {sources}"]
}

test "so is a long cycle's" {
  errors = within_megabytes(10, () => {
    var runtime = runtime_of([])
    add_ring(edit runtime)
    shared_errors(edit runtime, [importing("ring0")])
  })

  cycle = List.filled_by(count + 1, number => "ring{number % count}").join(" -> ")
  expect errors == ["ring0.count was read before it was initialized, in the cycle {cycle}"]
}

// How a plugin comes by the error of an export.
type Way = reads_it | imports_a_reader | reads_a_forward | asks_the_host

test "each large error is held once, however plugins come by it, and with others in between" {
  way = each(Way.all)
  long_name = "x".repeat(50_000)
  mistakes: List<(Text, Text)> = [("parts", "version"), ("ring0", "count"), ("needy", "x")]
  errors = within_megabytes(10, () => {
    var runtime = hosted([("needy", importing(long_name))])
    add_clash(edit runtime)
    add_ring(edit runtime)
    var plugins = List<ModuleBuilder>()
    for (module, name) in mistakes {
      runtime.add("reader of {module}", early_reader(module, name))
      runtime.add("forward of {module}", barrel([module]))
      plugins.push(match way {
        :reads_it => early_reader(module, name)
        :imports_a_reader => importing("reader of {module}")
        :reads_a_forward => early_reader("forward of {module}", name)
        :asks_the_host => scripted([want(module, name)])
      })
    }

    shared_errors(edit runtime, plugins)
  })

  expect errors.all(error => error.size > 10 * count)
}

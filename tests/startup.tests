// Programs of 20,000 modules that forward what they import, which would take minutes to start if
// each lookup asked all that its module reaches.

import lazylink { Instruction, ModuleBuilder, Runtime }
import random
import ./helpers/outcomes { error_of }

const module_count = 20_000
const width = 1000

// Module n exports one function, and forwards all of `sources[n]`. Its setup calls the function of
// each module that `calls[n]` has second, through the one that it has first.
data Program {
  names: List<Text>,
  sources: List<List<Int>> = [],
  calls: List<List<(Int, Int)>> = [],
}

// `below(k, d)` is the position of source d of a level's module k, in the level under it.
fn levels(below: fn(Int, Int) -> Int, passed_on: fn() -> Int) -> Program {
  var program = Program { names: List.filled_by(module_count, n => "{n / width}_{n % width}") }
  for n in 0..module_count {
    (level, k) = (n / width, n % width)
    sources = List.filled_by(if level >= 1 { 4 } else { 0 }, d => (level - 1) * width + below(k, d))
    calls = sources.filter_map(source => (source, try program.sources[source].get(passed_on())))
    program.sources.push(sources)
    program.calls.push(calls)
  }

  program
}

fn regular_levels() -> Program { levels((k, d) => (4 * k + d) % width, () => 0) }

fn random_levels() -> Program {
  var for_sources = random.new(1), for_calls = random.new(2)
  levels((_, _) => for_sources.below(width), () => for_calls.below(4))
}

fn row() -> Program {
  sources = List.filled_by(module_count, n => List.filled_by(min(n, 4), d => n - 1 - d))
  calls =
    sources.map(own => own.first_items(1).flat_map(near => sources[near].map(far => (near, far))))
  Program { names: List.filled_by(module_count, n => "{n}"), sources, calls }
}

// The first module may export a second function, under this name.
fn with_program(program: Program, extra: Str? = none) -> Runtime {
  var runtime = Runtime(), app = ModuleBuilder()
  for n, name in program.names {
    var built = ModuleBuilder(), setup = List<Instruction>()
    built.export_as("f{name}", built.function("f{name}", 0, [:ret(0)]))
    if n == 0 and extra is some(second) {
      built.export_as(second, built.function(second, 0, [:ret(0)]))
    }

    for source in program.sources[n] { built.forward_all("m{program.names[source]}") }
    for (source, exporter) in program.calls[n] {
      function = built.import_name("m{program.names[source]}", "f{program.names[exporter]}")
      setup.extend([:load(0, function), :call(0, 0, 0)])
    }

    built.set_setup(setup + [:ret(0)])
    runtime.add("m{name}", built)
    app.import_module("m{name}")
  }

  runtime.add("app", app)
  runtime
}

type Shape = regular_levels | random_levels | row

test "a program whose modules forward what they import starts" {
  program = match each(Shape.all) {
    :regular_levels => regular_levels()
    :random_levels => random_levels()
    :row => row()
  }

  var runtime = with_program(program)
  runtime.initialize("app")
  expect runtime.take_trace().count(event => event is :linked(_)) > 70_000
}

test "a second exporter still makes a name ambiguous, however far down it is" {
  var runtime = with_program(regular_levels(), extra: "f17_0")
  error = try error_of(() => runtime.initialize("app"))
  expect "{error}" == "m18_0.f17_0 is ambiguous: it could be m17_0.f17_0 or m0_0.f17_0"
  expect runtime.status("m18_999") is some(:ready) and runtime.status("m19_0") is some(:failed(_))
}

// Times a large application's start, reads of an import, and import graphs of awkward shapes.

import lazylink { ModuleBuilder, Runtime, Symbol, Timing, Value }

const module_count = 20_000
const functions_per_module = 50
const chain_length = 200_000
const loop_count = 100_000_000

fn main() {
  time_start(:late)
  time_start(:eager)
  time_loops()
  time_barrel()
  time_chain(:eager)
  time_chain(:late)
}

fn timed<E>(title: Str, work: fn() -> Value fails E) {
  start = Clock.monotonic()
  answer = work()
  ms = (Clock.monotonic() - start).float_seconds() * 1000.0
  Console.print("{title.pad_end(60)}{ms.to_fixed(2).pad_start(10)} ms   ({answer})")
}

// The modules' imports form a tree, and each function has 40 instructions.
fn application_module(number: Int, timing: Timing) -> List<u8> {
  var built = ModuleBuilder(timing)
  for child in number * 4 + 1..min(number * 4 + 5, module_count) { built.import_module("m{child}") }
  var body = List<lazylink.Instruction>.filled(40, :add(0, 0, 0))
  body[0] = :int(0, number)
  body[39] = :ret(0)
  for index in 0..functions_per_module {
    built.export_as("function{index}", built.function("function{index}", 0, body))
  }

  built.to_bytes()
}

fn time_start(timing: Timing) {
  var images = List.filled_by(module_count, number => application_module(number, timing))
  var runtime = Runtime()
  megabytes = images.sum(image => image.size) / 1_000_000
  timed("add {module_count} {timing} modules, {megabytes} MB", () => {
    while images.pop() is some(image) { runtime.add_bytes("m{images.size}", image) }
    :nil
  })

  timed("  make the first call", () => runtime.call("m0", "function0"))
  timed("  call all {module_count * functions_per_module} functions once", () => {
    for number in 0..module_count {
      for index in 0..functions_per_module { _ = runtime.call("m{number}", "function{index}") }
    }

    :nil
  })
}

fn export_one(edit built: ModuleBuilder, name: Str) -> Symbol {
  variable = built.variable(name)
  built.set_setup([:int(0, 1), :store(variable, 0), :ret(0)])
  built.export_as(name, variable)
  variable
}

fn exporting_one(name: Str) -> ModuleBuilder {
  var built = ModuleBuilder()
  _ = export_one(edit built, name)
  built
}

fn time_loops() {
  var app = ModuleBuilder()
  own = export_one(edit app, "one")
  imported = app.import_name("constants", "one")
  for (name, symbol) in [("own", own), ("imported", imported)] {
    function = app.function(name, 1, [
      :int(1, 0),
      :load(2, symbol),
      :add(1, 1, 2),
      :less(2, 1, 0),
      :jump_if(2, 1),
      :ret(1),
    ])
    app.export_as(name, function)
  }

  callee = app.function("callee", 0, [:int(0, 1), :ret(0)])
  calls = app.function("calls", 1, [
    :int(1, 0),
    :load(2, callee),
    :call(2, 2, 0),
    :add(1, 1, 2),
    :less(2, 1, 0),
    :jump_if(2, 1),
    :ret(1),
  ])
  app.export_as("calls", calls)

  var runtime = Runtime()
  runtime.add("constants", exporting_one("one"))
  runtime.add("app", app)
  for name in ["own", "imported"] {
    timed("add up {loop_count} reads of an {name} variable", () => runtime.call("app", name, [
      :int(loop_count),
    ]))
  }

  timed("add up {loop_count} calls", () => runtime.call("app", "calls", [:int(loop_count)]))
}

fn time_barrel() {
  var runtime = Runtime(), index = ModuleBuilder()
  for number in 0..module_count {
    runtime.add("m{number}", exporting_one("name{number}"))
    index.forward_all("m{number}")
  }

  runtime.add("index", index)
  timed("link every name of a module that forwards {module_count} others", () => {
    for number in 0..module_count { _ = runtime.link("index", "name{number}") }
    :nil
  })
}

fn time_chain(timing: Timing) {
  var runtime = Runtime()
  runtime.add("m{chain_length}", exporting_one("one"))
  for number in 0..chain_length {
    var built = ModuleBuilder(timing)
    built.forward_all("m{number + 1}")
    runtime.add("m{number}", built)
  }

  timed(
    "link a name through a chain of {chain_length} {timing} modules",
    () => runtime.get("m0", "one"),
  )
}

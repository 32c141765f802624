// Small modules that do one thing each, and that any runtime can have.

import lazylink { Instruction, ModuleBuilder, Timing }

// Exports a variable, which its setup stores a number in.
pub fn constant(name: Str, number: Int, timing: Timing = :eager) -> ModuleBuilder {
  var built = ModuleBuilder(timing)
  variable = built.variable(name)
  built.export_as(name, variable)
  built.set_setup([:int(0, number), :store(variable, 0), :ret(0)])
  built
}

// Exports a variable, which its setup stores an import in.
pub fn copying(name: Str, source: Str, original: Str) -> ModuleBuilder {
  var built = constant(name, 0)
  built.set_setup([:load(0, built.import_name(source, original)), :store(:variable(0), 0), :ret(0)])
  built
}

// Gives a module a setup that throws the number.
pub fn throwing(number: Int, take built: ModuleBuilder = ModuleBuilder()) -> ModuleBuilder {
  built.set_setup([:int(0, number), :throw(0)])
  built
}

// Exports `read()`, which returns the value of an import.
pub fn reader(source: Str, name: Str) -> ModuleBuilder {
  var built = ModuleBuilder()
  imported = built.import_name(source, name)
  built.export_as("read", built.function("read", 0, [:load(0, imported), :ret(0)]))
  built
}

// Like `reader`, but its setup calls `read()` too.
pub fn early_reader(source: Str, name: Str) -> ModuleBuilder {
  var built = reader(source, name)
  built.set_setup([:load(0, :function(0)), :call(0, 0, 0), :ret(0)])
  built
}

// Has a module import another just for its setup.
pub fn importing(source: Str, take built: ModuleBuilder = ModuleBuilder()) -> ModuleBuilder {
  built.import_module(source)
  built
}

// Forwards every name of these modules.
pub fn barrel(sources: [Str], timing: Timing = :eager) -> ModuleBuilder {
  var built = ModuleBuilder(timing)
  for source in sources { built.forward_all(source) }
  built
}

// Adds an export that forwards another module's under a new name.
pub fn forwarding(
  take built: ModuleBuilder,
  name: Str,
  source: Str,
  original: Str,
) -> ModuleBuilder {
  built.export_as(name, built.import_name(source, original))
  built
}

// Calls an import with some texts, and leaves the result in register 0.
pub fn calling(
  edit built: ModuleBuilder,
  source: Str,
  name: Str,
  texts: [Str] = [],
) -> List<Instruction> {
  var code: List<Instruction> = [:load(0, built.import_name(source, name))]
  for at, text in texts { code.push(:text(u8(at + 1), text)) }
  code + [:call(0, 0, u8(texts.size))]
}

// A module whose export `f` makes that call, and whose setup may too.
pub fn caller(source: Str, name: Str, texts: [Str] = [], in_setup: Bool = false) -> ModuleBuilder {
  var built = ModuleBuilder()
  code = calling(edit built, source, name, texts) + [:ret(0)]
  built.export_as("f", built.function("f", 0, code))
  if in_setup { built.set_setup(code) }
  built
}

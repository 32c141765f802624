// Modules that write their names in a log when they're set up, so that tests see what really ran.

import lazylink { Error, FaultAt, Host, Instruction, ModuleBuilder, NoHost, Runtime, Timing, Value }
import ./outcomes { member }

// A runtime with these modules, and one named log that exports `note(text)` and `notes`.
pub fn runtime_of<H: Owned>(
  modules: [(Str, ModuleBuilder)],
  take host: H = NoHost {},
) -> Runtime<H> {
  var log = ModuleBuilder()
  notes = log.variable("notes")
  log.set_setup([:text(0, ""), :store(notes, 0), :ret(0)])
  log.export_as("notes", notes)
  note = log.function("note", 1, [:load(1, notes), :join(1, 1, 0), :store(notes, 1), :ret(0)])
  log.export_as("note", note)

  var runtime = Runtime(host: host)
  runtime.add("log", log)
  for (name, built) in modules { runtime.add(name, built) }
  runtime
}

// The names that have been logged, with spaces between them.
pub fn setup_log<H: Host>(edit runtime: Runtime<H>) -> Text {
  "{runtime.get("log", "notes")}".trim()
}

// Makes a module's setup log `name`, and then run `rest`.
pub fn set_logged_setup(edit built: ModuleBuilder, name: Str, rest: [Instruction] = []) {
  note = built.import_name("log", "note")
  var code: List<Instruction> = [:load(0, note), :text(1, "{name} "), :call(0, 0, 1)]
  code.extend(rest)
  code.push(:ret(0))
  built.set_setup(code)
}

pub fn logging(name: Str, imports: [Str] = [], timing: Timing = :eager) -> ModuleBuilder {
  var built = ModuleBuilder(timing)
  for source in imports { built.import_module(source) }
  set_logged_setup(edit built, name)
  built
}

// A module whose setup logs its name, and then fails with `thrown_by(name)`.
pub fn logging_then_throwing(
  name: Str,
  imports: [Str] = [],
  timing: Timing = :eager,
) -> ModuleBuilder {
  var built = logging(name, imports, timing)
  set_logged_setup(edit built, name, [:text(0, "oops"), :throw(0)])
  built
}

pub fn thrown_by(module: Str) -> Error {
  :fault(FaultAt { function: member(module, "<setup>"), fault: :thrown(Value.of_text("oops")) })
}

// Exports `count`, which starts at 0, and `bump()`, which adds 1 to it.
pub fn counter(name: Str, imports: [Str] = [], timing: Timing = :eager) -> ModuleBuilder {
  var built = logging(name, imports, timing)
  count = built.variable("n")
  set_logged_setup(edit built, name, [:int(0, 0), :store(count, 0)])
  bump = built.function("bump", 0, [
    :load(0, count),
    :int(1, 1),
    :add(0, 0, 1),
    :store(count, 0),
    :ret(0),
  ])
  built.export_as("count", count)
  built.export_as("bump", bump)
  built
}

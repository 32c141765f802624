// The modules that a cycle lists for a call of another module's function.

import lazylink { Instruction, ModuleBuilder, Runtime, Symbol, Timing }
import ./helpers { barrel, error_of, forwarding, member, runtime_of }

// Makes this the module `a`, whose setup runs `code` and only then stores into its export `x`.
fn owner(take built: ModuleBuilder, code: [Instruction]) -> ModuleBuilder {
  x = built.variable("x")
  built.export_as("x", x)
  built.set_setup(code + [:store(x, 0), :ret(0)])
  built
}

fn call_with(function: Symbol, flag: Bool) -> List<Instruction> {
  [:load(0, function), :bool(1, flag), :call(0, 0, 1)]
}

// An `a` that calls one import with each of these flags.
fn calling(
  source: Str,
  name: Str,
  flags: [Bool] = [true],
  timing: Timing = :eager,
) -> ModuleBuilder {
  var built = ModuleBuilder(timing)
  function = built.import_name(source, name)
  owner(built, flags.flat_map(flag => call_with(function, flag)))
}

// Exports `f(flag)`, which reads `a.x` if the flag is true.
fn helper() -> ModuleBuilder {
  var built = ModuleBuilder()
  x = built.import_name("a", "x")
  built.export_as("f", built.function("f", 1, [:jump_unless(0, 2), :load(0, x), :ret(0)]))
  built
}

// Has `helper`, an `index` that forwards all of it, and these.
fn with_index(modules: [(Str, ModuleBuilder)]) -> Runtime {
  runtime_of([("helper", helper()), ("index", barrel(["helper"]))] + modules)
}

fn cycle_of(edit runtime: Runtime) -> Text? {
  :uninitialized(early) = try error_of(() => runtime.initialize("a")) else return none
  expect early.variable == member("a", "x")
  early.cycle.join(" ")
}

test "a module that forwarded a called function is in the cycle, and all of them fail" {
  var runtime = with_index([("a", calling("index", "f"))])
  error = try error_of(() => runtime.initialize("a"))
  expect "{error}"
    == "a.x was read before it was initialized, in the cycle a -> index -> helper -> a"
  for name in ["a", "index", "helper"] {
    expect runtime.status(name) is some(:failed(kept)) and kept.value == error
  }
}

test "renames and bulk forwards are listed in order" {
  top = forwarding(ModuleBuilder(), "run", "index", "f")
  var runtime = with_index([("a", calling("top", "run")), ("top", top)])
  expect cycle_of(edit runtime) == "a top index helper a"
}

test "the forwarder is listed when an earlier call linked the import" {
  var runtime = with_index([("a", calling("index", "f", [false, true]))])
  expect cycle_of(edit runtime) == "a index helper a"
}

test "a function that only came as a result is one step, even if there's an unused import of it" {
  var maker = ModuleBuilder(), a = ModuleBuilder()
  f = maker.import_name("helper", "f")
  maker.export_as("pick", maker.function("pick", 0, [:load(0, f), :ret(0)]))
  if each(false, true) { _ = a.import_name("index", "f") }
  pick = a.import_name("maker", "pick")
  var runtime = with_index([
    ("a", owner(a, [:load(0, pick), :call(0, 0, 0), :bool(1, true), :call(0, 0, 1)])),
    ("maker", maker),
  ])

  expect cycle_of(edit runtime) == "a helper a"
}

test "the forwarder is listed when a failed setup has since undone the link" {
  var middle = ModuleBuilder(), broken = ModuleBuilder()
  f = middle.import_name("index", "f")
  for name in ["first", "second"] {
    body: List<Instruction> = [:move(2, 0), :load(1, f), :call(0, 1, 1), :ret(0)]
    middle.export_as(name, middle.function(name, 1, body))
  }

  broken.set_setup(call_with(broken.import_name("middle", "second"), false) + [:throw(0)])
  var runtime = with_index([
    ("a", calling("middle", "first", timing: :late)),
    ("middle", middle),
    ("broken", broken),
  ])

  // This leaves `first` with a direct reference, so it doesn't link the import again.
  _ = runtime.call("middle", "first", [:bool(false)])
  expect runtime.initialize("broken") fails :fault(_)
  expect cycle_of(edit runtime) == "a middle index helper a"
}

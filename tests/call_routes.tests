// The modules that a cycle lists for a call of another module's function.

import lazylink { Instruction, ModuleBuilder, Runtime, Symbol, Timing }
import random { Rng }
import ./helpers/logged { runtime_of }
import ./helpers/modules { barrel, forwarding }
import ./helpers/outcomes { error_of, member }
import ./helpers/ways { is_same_way }

// Makes this the module `a`, whose setup runs `code` and only then stores into its export `x`.
fn owner(take built: ModuleBuilder, code: [Instruction]) -> ModuleBuilder {
  x = built.variable("x")
  built.export_as("x", x)
  built.set_setup(code + [:store(x, 0), :ret(0)])
  built
}

fn call_with(function: Symbol, flag: Bool) -> List<Instruction> {
  [:load(0, function), :bool(1, flag), :call(0, 0, 1)]
}

// An `a` that calls one import with each of these flags.
fn owner_calling(
  source: Str,
  name: Str,
  flags: [Bool] = [true],
  timing: Timing = :eager,
) -> ModuleBuilder {
  var built = ModuleBuilder(timing)
  function = built.import_name(source, name)
  owner(built, flags.flat_map(flag => call_with(function, flag)))
}

// Exports `f(flag)`, which reads `a.x` if the flag is true.
fn helper() -> ModuleBuilder {
  var built = ModuleBuilder()
  x = built.import_name("a", "x")
  built.export_as("f", built.function("f", 1, [:jump_unless(0, 2), :load(0, x), :ret(0)]))
  built
}

// Has `helper`, an `index` that forwards all of it, and these.
fn with_index(modules: [(Str, ModuleBuilder)]) -> Runtime {
  runtime_of([("helper", helper()), ("index", barrel(["helper"]))] + modules)
}

fn cycle_from_a(edit runtime: Runtime) -> Text? {
  :uninitialized(early) = try error_of(() => runtime.initialize("a")) else return none
  expect early.variable == member("a", "x")
  early.cycle.join(" ")
}

test "a module that forwarded a called function is in the cycle, and all of them fail" {
  var runtime = with_index([("a", owner_calling("index", "f"))])
  error = try error_of(() => runtime.initialize("a"))
  expect "{error}"
    == "a.x was read before it was initialized, in the cycle a -> index -> helper -> a"
  for name in ["a", "index", "helper"] {
    expect runtime.status(name) is some(:failed(kept)) and kept.value == error
  }
}

test "renames and bulk forwards are listed in order" {
  top = forwarding(ModuleBuilder(), "run", "index", "f")
  var runtime = with_index([("a", owner_calling("top", "run")), ("top", top)])
  expect cycle_from_a(edit runtime) == "a top index helper a"
}

test "the forwarder is listed when an earlier call linked the import" {
  var runtime = with_index([("a", owner_calling("index", "f", [false, true]))])
  expect cycle_from_a(edit runtime) == "a index helper a"
}

test "a function that only came as a result is one step, even if there's an unused import of it" {
  var maker = ModuleBuilder(), a = ModuleBuilder()
  f = maker.import_name("helper", "f")
  maker.export_as("pick", maker.function("pick", 0, [:load(0, f), :ret(0)]))
  if each(false, true) { _ = a.import_name("index", "f") }
  pick = a.import_name("maker", "pick")
  var runtime = with_index([
    ("a", owner(a, [:load(0, pick), :call(0, 0, 0), :bool(1, true), :call(0, 0, 1)])),
    ("maker", maker),
  ])

  expect cycle_from_a(edit runtime) == "a helper a"
}

test "the forwarder is listed when a failed setup has since undone the link" {
  var middle = ModuleBuilder(), broken = ModuleBuilder()
  f = middle.import_name("index", "f")
  for name in ["first", "second"] {
    body: List<Instruction> = [:move(2, 0), :load(1, f), :call(0, 1, 1), :ret(0)]
    middle.export_as(name, middle.function(name, 1, body))
  }

  broken.set_setup(call_with(broken.import_name("middle", "second"), false) + [:throw(0)])
  var runtime = with_index([
    ("a", owner_calling("middle", "first", timing: :late)),
    ("middle", middle),
    ("broken", broken),
  ])

  // This leaves `first` with a direct reference, so it doesn't link the import again.
  _ = runtime.call("middle", "first", [:bool(false)])
  expect runtime.initialize("broken") fails :fault(_)
  expect cycle_from_a(edit runtime) == "a middle index helper a"
}

test "a function that only came as an argument or from a variable is one step" {
  var giver = ModuleBuilder(), a = ModuleBuilder()
  (f, held) = (giver.import_name("index", "f"), giver.variable("held"))
  giver.set_setup([:load(0, f), :store(held, 0), :ret(0)])
  giver.export_as("held", held)
  pass: List<Instruction> = [:load(1, f), :call(0, 0, 1), :ret(0)]
  giver.export_as("pass", giver.function("pass", 1, pass))

  receive = a.function("receive", 1, [:bool(1, true), :call(0, 0, 1), :ret(0)])
  is_argument = each(false, true)
  code: List<Instruction> = if is_argument {
    [:load(0, a.import_name("giver", "pass")), :load(1, receive), :call(0, 0, 1)]
  } else {
    call_with(a.import_name("giver", "held"), true)
  }

  var runtime = with_index([("a", owner(a, code)), ("giver", giver)])
  expect cycle_from_a(edit runtime) == if is_argument { "a giver a helper a" } else { "a helper a" }
}

test "of several imports of one function, one that was used is listed" {
  var a = ModuleBuilder()
  _ = a.import_name("helper", "f")
  code = call_with(a.import_name("index", "f"), false) + call_with(a.import_name("top", "f"), true)
  var runtime = with_index([("a", owner(a, code)), ("top", barrel(["index"]))])
  expect cycle_from_a(edit runtime) is some("a index helper a" | "a top index helper a")
}

test "a call within one module adds no step, even if the function was imported from a forwarder" {
  var a = owner_calling("back", "own")
  a.export_as("own", a.function("own", 1, [:load(0, :variable(0)), :ret(0)]))
  var runtime = runtime_of([("a", a), ("back", barrel(["a"]))])
  expect cycle_from_a(edit runtime) == "a a"
}

test "a forwarder that two calls went through is listed for each" {
  var b = ModuleBuilder()
  b.export_as("g", b.function("g", 1, call_with(b.import_name("all", "f"), true) + [:ret(0)]))
  var runtime =
    with_index([("a", owner_calling("all", "g")), ("b", b), ("all", barrel(["b", "index"]))])
  expect cycle_from_a(edit runtime) == "a all b all index helper a"
}

// Drawn chains of calls. A few modules make the calls and forward each other's functions, so that
// there are laps, and routes that overlap.

const chain_modules: List<Text> = ["m0", "m1", "m2", "m3"]

// How a caller comes by the function that it calls.
type Means =
  | imported
  | returned     // It never uses its import of the function.
  | undone_link  // It calls a result too, but has used the import in a setup that failed.

type Chain {
  modules: Map<Text, ModuleBuilder>,
  failing: List<Text> = [],      // These are set up before `a`.
  steps: List<List<Text>> = [],  // What the cycle should say of each call.
}

fn Chain.module(self, name: Str) -> edit ModuleBuilder {
  @modules.get(name) else panic("it has been added")
}

// Forwards an export through some modules. Returns its new name, and its route from the last.
fn Chain.forward(edit self, edit rng: Rng, home: Str, original: Str) -> (Text, List<Text>) {
  var name: Text = original, route: List<Text> = [home]
  for level in 0..rng.below(2) * rng.below(5) {
    if rng.below(4) == 0 {
      @modules["{original}/{level}"] = barrel([route[0]])
      route.insert(0, "{original}/{level}")
    } else {
      route.insert(0, chain_modules[rng.below(chain_modules.size)])
      edit built = @module(route[0])
      built.export_as("{name}'", built.import_name(route[1], name))
      name += "'"
    }
  }

  (name, route)
}

// Gives `callee` a function with this body, and returns the code that `caller` calls it with.
fn Chain.add_call(
  edit self,
  edit rng: Rng,
  caller: Str,
  callee: Str,
  body: [Instruction],
) -> List<Instruction> {
  label = "f{@steps.size}"
  edit home = @module(callee)
  function = home.function(label, 0, body + [:ret(0)])
  home.export_as(label, function)
  home.export_as("pick {label}", home.function("pick", 0, [:load(0, function), :ret(0)]))
  (name, route) = @forward(edit rng, callee, label)
  means = Means.all[rng.below(if caller == "a" { 2 } else { 3 })]
  step: List<Text> = if means is :returned { [caller, callee] } else { [caller] + route }
  @steps.insert(0, step)

  edit built = @module(caller)
  (imported, pick) = (built.import_name(route[0], name), built.import_name(callee, "pick {label}"))
  if means is :undone_link {
    built.export_as("use {label}", built.function("use", 0, [:load(0, imported), :ret(0)]))
    var broken = ModuleBuilder()
    use = broken.import_name(caller, "use {label}")
    broken.set_setup([:load(0, use), :call(0, 0, 0), :throw(0)])
    @modules["broken {label}"] = broken
    @failing.push("broken {label}")
  }

  if means is :imported { return [:load(0, imported), :call(0, 0, 0)] }
  [:load(0, pick), :call(0, 0, 0), :call(0, 0, 0)]
}

fn check_chain(seed: u64) {
  var rng = random.new(seed)
  var chain = Chain { modules: Map.of(chain_modules, name => (name, ModuleBuilder())) }
  chain.modules["a"] = ModuleBuilder(:late)
  var way = List.filled_by(1 + rng.below(9), _ => copy chain_modules[rng.below(chain_modules.size)])
  way.insert(0, "a")
  reader = copy way[way.size - 1]
  chain.steps.push([reader, "a"])
  var code: List<Instruction> = [:load(0, chain.module(reader).import_name("a", "x"))]
  for at in reverse 1..way.size { code = chain.add_call(edit rng, way[at - 1], way[at], code) }
  chain.modules["a"] = owner(chain.module("a"), code)

  var runtime = runtime_of([])
  for name, built in chain.modules { runtime.add(name, built) }
  for name in chain.failing { expect runtime.initialize(name) fails :fault(_) }
  cycle = cycle_from_a(edit runtime) else panic("a.x is read too early")
  expect is_same_way(
    cycle.words().map(name => copy name),
    chain.steps.filter(step => step.first() != step.last()),
  )

  // The innermost call makes the read at once, and explaining that is no work to trace.
  events = runtime.take_trace()
  innermost = events.find_last_where(event => event is :decoded(_)) else panic("there's a call")
  expect events[innermost + 1..].all(event => event is :failed(_))
}

test "a cycle has the route of each call that was made by an import" (seed: u64) {
  check_chain(seed)
}

test "a cycle has the route of each such call in 5,000 chains" {
  set_time_limit(120s)
  for seed in 0..5000 { check_chain(u64(seed)) }
}

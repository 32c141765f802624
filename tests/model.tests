// Runs random programs on the runtime and on a plain model. The model has no bytecode, slots or
// links: it recurses over the imports, and looks every name up again each time.

import lazylink { Error, Instruction, ModuleBuilder, Runtime }
import random { Rng }
import ./helpers { log_of, runtime_of, set_logged_setup }

// Modules are numbered. Each has the variables 0 and 1, and exports its `work` as a function.
data Plan {
  is_late: Bool,
  imports: List<Int>,
  forwards_all: List<Int>,
  exports: List<(Text, Source)>,
  setup: List<Step>,
  work: List<Step>,
  damage: Damage?,
}

type Damage = header | tables | setup | work

type Source = own(Size) | forwarded(Int, Text)
type Step = set(Size, Int) | fetch(Size, Int, Text) | call(Int) | throw
type Request = add(Int) | initialize(Int) | get(Int, Text) | work(Int)

// The model.

data Refusal { text: Text }
data Found { route: List<Int>, variable: (Int, Size) }
data Search { found: List<Found> = [], obstacles: List<Refusal> = [] }

type Model {
  plans: List<Plan>,
  added: Set<Int> = Set(),
  begun: Set<Int> = Set(),
  finished: Set<Int> = Set(),
  failures: Map<Int, Refusal> = Map(),
  values: Map<(Int, Size), Int> = Map(),
  log: List<Text> = [],
  // No rule says which is reported when a search meets several missing or damaged modules. If this
  // is one of them, the model chooses it.
  preferred_obstacle: Text = "",
}

fn Model.add(edit self, module: Int) fails Refusal {
  if @added.has(module) { fail Refusal { text: "duplicate {module}" } }
  if @plans[module].damage == :header { fail malformed("{module}") }
  @added.add(module)
}

fn malformed(what: Str) -> Refusal { Refusal { text: "malformed {what}" } }

fn absent(module: Int, importer: Str) -> Refusal {
  Refusal { text: "absent {module} for {importer}" }
}

fn Model.initialize(edit self, module: Int) fails Refusal {
  if not @added.has(module) { fail absent(module, "the host") }
  if @failures.get(module) is some(refusal) { fail refusal }
  if not @begun.add(module) { return }
  plan = copy @plans[module]
  if plan.damage == :tables { fail malformed("{module}") }
  for other in plan.imports {
    if not @added.has(other) { fail absent(other, "{module}") }
    if not @plans[other].is_late { @initialize(other) }
  }

  if plan.damage == :setup { fail malformed("{module}.<setup>") }
  @log.push("{module}")
  @run(module, "<setup>", plan.setup)
  @finished.add(module)
}

fn Model.run(edit self, module: Int, function: Str, steps: [Step]) fails Refusal {
  for step in steps {
    match step {
      :set(variable, number) => @values[(module, variable)] = number
      :fetch(variable, source, name) => {
        number = @get(source, name)
        @values[(module, variable)] = number
      }
      :call(other) => @work(other)
      :throw => fail Refusal { text: "thrown {module}.{function}" }
    }
  }
}

fn Model.work(edit self, module: Int) fails Refusal {
  @initialize(module)
  if @plans[module].damage == :work { fail malformed("{module}.work") }
  @run(module, "work", @plans[module].work)
}

fn Model.get(edit self, module: Int, name: Str) -> Int fails Refusal {
  @initialize(module)
  var search = Search {}
  @search(module, name, [], edit search)
  Search { found, obstacles } = search
  if obstacles.first() is some(first) {
    fail obstacles.first_where(each => each.text == @preferred_obstacle) else first
  }

  sources = Set.of(found.map(each => "{each.variable.0}.{each.variable.1}")).keys().sorted()
  if sources.size > 1 { fail Refusal { text: "ambiguous {module}.{name} {sources}" } }
  nearest = found.min_by(each => each.route.size)
    else fail Refusal { text: "missing {module}.{name}" }
  for other in nearest.route { @initialize(other) }
  kind = if @finished.has(nearest.variable.0) { "unset" } else { "uninitialized" }
  @values.get(nearest.variable) else fail Refusal { text: "{kind} {sources[0]}" }
}

// Tries every route that doesn't repeat itself. `asked` is the route so far.
fn Model.search(self, module: Int, name: Str, asked: List<(Int, Text)>, edit search: Search) {
  if asked.has((module, name)) { return }
  if @plans[module].damage == :tables { return search.obstacles.push(malformed("{module}")) }
  var sources = @plans[module].exports.filter(entry => entry.0 == name).map(entry => entry.1)
  if sources.is_empty() {
    sources = @plans[module].forwards_all.map(other => Source.forwarded(other, name))
  }

  route = asked + [(module, name)]
  for source in sources {
    match source {
      :own(variable) =>
        search.found.push(Found { route: route.map(step => step.0), variable: (module, variable) })
      :forwarded(other, _) if not @added.has(other) =>
        search.obstacles.push(absent(other, "{module}"))
      :forwarded(other, original) => @search(other, original, route, edit search)
    }
  }
}

// Every setup that was cut short has failed, and so has whoever imports a failed module.
fn Model.spread(edit self, refusal: Refusal) {
  for _ in @plans {
    for module in @begun {
      has_failed_import =
        @plans[module].imports.any(other => not @plans[other].is_late and @failures.has(other))
      if has_failed_import or not @finished.has(module) {
        _ = @failures.get_or_insert(module, refusal)
      }
    }
  }
}

fn Model.answer(edit self, request: Request) -> Text {
  {
    match request {
      :add(module) => @add(module)
      :initialize(module) => @initialize(module)
      :work(module) => @work(module)
      :get(module, name) => return "value {@get(module, name)}"
    }
  } catch refusal {
    @spread(refusal)
    return refusal.text
  }

  "done"
}

fn Model.status(self, module: Int) -> Text {
  if not @added.has(module) { return "absent" }
  if @failures.get(module) is some(refusal) { return refusal.text }
  if @finished.has(module) { "ready" } else { "dormant" }
}

// The same programs and requests, for the runtime.

// Half of the modules forward these too, so that they have enough sources to be indexed.
const empty_modules: List<Text> = List.filled_by(9, number => "empty{number}")

fn build(module: Int, plan: Plan) -> List<u8> {
  var built = ModuleBuilder(if plan.is_late { :late } else { :eager })
  for other in plan.imports { built.import_module("{other}") }
  for other in plan.forwards_all { built.forward_all("{other}") }
  if module % 2 == 0 {
    for name in empty_modules { built.forward_all(name) }
  }

  for variable in 0..2 { _ = built.variable("{variable}") }
  for (name, source) in plan.exports {
    match source {
      :own(variable) => built.export_as(name, :variable(variable))
      :forwarded(other, original) => built.export_as(name, built.import_name("{other}", original))
    }
  }

  work = compile(edit built, plan.work, plan.damage == :work)
  built.export_as("work", built.function("work", 0, work))
  setup = compile(edit built, plan.setup, plan.damage == :setup)
  set_logged_setup(edit built, "{module}", setup)
  var bytes = built.to_bytes()
  if plan.damage == :header { bytes[0] = '?' }
  if plan.damage == :tables { bytes.truncate(bytes.size - 1) }
  bytes
}

fn compile(edit built: ModuleBuilder, steps: [Step], is_damaged: Bool) -> List<Instruction> {
  var code = List<Instruction>()
  for step in steps {
    match step {
      :set(variable, number) => code.extend([:int(0, number), :store(:variable(variable), 0)])
      :fetch(variable, source, name) =>
        code.extend([:load(0, built.import_name("{source}", name)), :store(:variable(variable), 0)])
      :call(other) => code.extend([:load(0, built.import_name("{other}", "work")), :call(0, 0, 0)])
      :throw => code.push(:throw(0))
    }
  }

  code + [if is_damaged { :jump(1000) } else { :ret(0) }]
}

fn answer(edit runtime: Runtime, request: Request, plans: [Plan]) -> Text {
  {
    match request {
      :add(module) => runtime.add_bytes("{module}", build(module, plans[module]))
      :initialize(module) => runtime.initialize("{module}")
      :work(module) => _ = runtime.call("{module}", "work")
      :get(module, name) => return "value {runtime.get("{module}", name)}"
    }
  } catch error {
    if error is :uninitialized(early) { expect is_cycle(early.cycle, early.variable.module, plans) }
    return describe(error)
  }

  "done"
}

fn status_of(runtime: Runtime, module: Int) -> Text {
  match runtime.status("{module}") else return "absent" {
    :dormant => "dormant"
    :waiting | :running => "unfinished"
    :ready => "ready"
    :failed(error) => describe(error.value)
  }
}

fn is_cycle(cycle: [Text], owner: Str, plans: [Plan]) -> Bool {
  modules = cycle.map(name => name.to_int() else panic("modules are numbered"))
  cycle.size >= 2
    and cycle.first() == owner
    and cycle.last() == owner
    and every at in 1..modules.size { plans[modules[at - 1]].imports.has(modules[at]) }
}

fn describe(error: Error) -> Text {
  match error {
    :fault(at) if at.fault is :thrown(_) => "thrown {at.function}"
    :ambiguous(clash) => "ambiguous {clash.wanted} {clash.sources.map(each => "{each}").sorted()}"
    :missing_export(wanted) => "missing {wanted}"
    :unset(variable) => "unset {variable}"
    :uninitialized(early) => "uninitialized {early.variable}"
    :duplicate_module(name) => "duplicate {name}"
    :missing_module(missing) => "absent {missing.name} for {missing.importer else "the host"}"
    :malformed(bad) => "malformed {bad.module}{bad.function.map(name => ".{name}") else ""}"
    else => "unexpected: {error}"
  }
}

// Random programs.

fn random_name(edit rng: Rng) -> Text { ["x", "y", "z"][rng.below(3)] }

fn random_plan(edit rng: Rng, module: Int, module_count: Size, may_be_damaged: Bool) -> Plan {
  var imports = List.filled_by(module_count, other => other)
  rng.shuffle(edit imports)
  imports.truncate(rng.below(4))

  var exports = List<(Text, Source)>()
  for name in ["x", "y", "z", "z"] {
    if rng.below(3) == 0 { continue }
    if rng.below(3) == 0 and rng.choice(imports) is some(other) {
      exports.push((name, :forwarded(other, random_name(edit rng))))
    } else {
      exports.push((name, :own(rng.below(2))))
    }
  }

  var setup = random_steps(edit rng, imports, module_count)
  for variable in 0..2 {
    if rng.below(10) > 0 { setup.push(:set(variable, rng.below(1000))) }
  }

  rng.shuffle(edit setup)
  Plan {
    is_late: rng.below(3) == 0,
    imports,
    forwards_all: imports.filter(_ => rng.below(2) == 0),
    exports,
    setup,
    work: random_steps(edit rng, imports, module) + [:set(rng.below(2), rng.below(1000))],
    damage: if may_be_damaged and rng.below(4) == 0 { Damage.all[rng.below(4)] } else { none },
  }
}

// These only call the modules below `callee_limit`, so that `work` can't recurse forever.
fn random_steps(edit rng: Rng, imports: [Int], callee_limit: Int) -> List<Step> {
  var steps = List<Step>()
  for other in imports {
    if rng.below(4) == 0 {
      steps.push(:fetch(rng.below(2), other, random_name(edit rng)))
    }

    if rng.below(4) == 0 and other < callee_limit { steps.push(:call(other)) }
  }

  if rng.below(15) == 0 { steps.push(:throw) }
  steps
}

fn random_request(edit rng: Rng, module_count: Size) -> Request {
  module = rng.below(module_count)
  match rng.below(6) {
    0 => :initialize(module)
    1 | 2 => :work(module)
    3 => :add(module)
    else => :get(module, random_name(edit rng))
  }
}

// Returns the first word of each answer.
fn compare(seed: u64) -> List<Text> {
  var rng = random.new(seed)
  module_count = 1 + rng.below(7)
  (has_damage, has_gaps) = (rng.below(3) == 0, rng.below(3) == 0)
  plans =
    List.filled_by(module_count, module => random_plan(edit rng, module, module_count, has_damage))
  var model = Model { plans }, runtime = runtime_of([])
  for name in empty_modules { runtime.add(name, ModuleBuilder()) }
  var requests = List.filled_by(module_count, module => Request.add(module))
  if has_gaps { requests.retain(_ => rng.below(4) > 0) }
  for _ in 0..40 { requests.push(random_request(edit rng, module_count)) }

  requests.map(request => {
    actual = answer(edit runtime, request, plans)
    model.preferred_obstacle = actual
    expected = model.answer(request)
    expect actual == expected
    for module in 0..module_count { expect status_of(runtime, module) == model.status(module) }
    log = log_of(edit runtime)
    expect log == model.log.join(" ")
    expect Set.of(log.words().list()).size == log.words().count()  // No setup ran twice.
    "{expected.cut(' ').0}"
  })
}

test "the runtime agrees with the model" (seed: u64) { _ = compare(seed) }

test "the runtime agrees with the model on 4,000 programs, which give every kind of answer" {
  set_time_limit(120s)
  var kinds = Set<Text>()
  for seed in 0..4000 { kinds.extend(compare(u64(seed))) }
  expect kinds.keys().sorted().join(" ")
    == "absent ambiguous done duplicate malformed missing thrown uninitialized unset value"
}

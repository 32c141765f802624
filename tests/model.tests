// Runs random programs on the runtime and on a plain model. The model has no bytecode, slots or
// links: it recurses over the imports, and looks every name up again each time.

import lazylink {
  Error, Event, FunctionId, Instruction, Link, ModuleBuilder, Runtime, Uninitialized,
}
import random { Rng }
import ./helpers { is_same_way, log_of, runtime_of, set_logged_setup }

// Modules are numbered. Each has the variables 0 and 1, and two functions. It exports `work`, and
// `callback` gets out as a value or under any name. A callback calls nothing, and returns its
// module's number.
data Plan {
  is_late: Bool,
  imports: List<Int>,
  forwards_all: List<Int>,
  exports: List<(Text, Source)>,
  setup: List<Step>,
  work: List<Step>,
  callback: List<Step>,
  damage: Damage?,
}

type Damage = header | tables | setup | work | callback

type Source = own(Size) | forwarded(Int, Text)

// The model keeps a module's callback in this variable, which nothing stores into.
const callback_variable = 2

type Step =
  | set(Size, Int)
  | offer(Size)  // Stores the module's callback.
  | keep(Size)   // Stores `work`'s argument.
  | fetch(Size, Int, Text)
  | call(Int)          // Calls that module's `work` with this one's callback.
  | invoke(Int, Text)  // Calls an imported callback, or what an imported variable holds.
  | call_back          // Calls `work`'s argument.
  | throw

// The last two name one of the links or functions that the host has been given so far.
type Request =
  | add(Int)
  | initialize(Int)
  | get(Int, Text)
  | work(Int)
  | invoke(Int, Text)
  | link(Int, Text)
  | read(Size)
  | call_held(Size)

// The model.

type Content = number(Int) | callback(Int)

fn shown(content: Content) -> Text {
  if content is :number(n) { "{n}" } else { "<function>" }
}

// For an early read, `chain` is the modules from the variable's own setup to the read and back.
data Refusal { text: Text, chain: List<Visit> = [] }
data Visit { module: Int, is_callback: Bool = false }
data Found { route: List<Int>, variable: (Int, Size) }
data Search { found: List<Found> = [], obstacles: List<Refusal> = [], visited: List<Int> = [] }

type Model {
  plans: List<Plan>,
  added: Set<Int> = Set(),
  begun: Set<Int> = Set(),
  finished: Set<Int> = Set(),
  failures: Map<Int, Refusal> = Map(),
  values: Map<(Int, Size), Content> = Map(),
  invocations: Set<(Int, Int)> = Set(),  // Which modules have called which others' callbacks.
  // The route of each import of another's callback that a module has used.
  callback_routes: Map<(Int, Int), Set<List<Int>>> = Map(),
  links: List<(Int, Size)> = [],
  held: List<Content> = [],
  log: List<Text> = [],
  trail: List<Visit> = [],  // Each import, forward and call that's in progress.
  last_chain: List<Visit> = [],
  setups_in_trail: Map<Int, Size> = Map(),
  needs: List<Text> = [],     // Why each module was set up, since the last request began.
  needed: Set<Text> = Set(),  // The work that the runtime has had a reason to do.
  // No rule says which is reported when a search meets several missing or damaged modules. If this
  // is one of them, the model chooses it.
  preferred_obstacle: Text = "",
}

fn Model.add(edit self, module: Int) fails Refusal {
  if @added.has(module) { fail Refusal { text: "duplicate {module}" } }
  if @plans[module].damage == :header { fail malformed("{module}") }
  @added.add(module)
  @values[(module, callback_variable)] = :callback(module)
}

fn malformed(what: Str) -> Refusal { Refusal { text: "malformed {what}" } }

fn absent(module: Int, importer: Str) -> Refusal {
  Refusal { text: "absent {module} for {importer}" }
}

fn Model.initialize(edit self, module: Int, reason: Str) fails Refusal {
  if not @added.has(module) { fail absent(module, "the host") }
  if @failures.get(module) is some(refusal) { fail refusal }
  if not @begun.add(module) { return }
  plan = copy @plans[module]
  @needs.push("need {module}: {reason}")
  @needed.add("open {module}")
  @setups_in_trail[module] = @trail.size
  @trail.push(Visit { module })
  if plan.damage == :tables { fail malformed("{module}") }
  for other in plan.imports {
    if not @added.has(other) { fail absent(other, "{module}") }
    if not @plans[other].is_late { @initialize(other, "{module} imports it") }
  }

  if plan.damage == :setup { fail malformed("{module}.<setup>") }
  @log.push("{module}")
  @run(module, "<setup>", plan.setup)
  @finished.add(module)
  _ = @trail.pop()
}

fn Model.run(edit self, module: Int, function: Str, steps: [Step], argument: Content = :number(0))
    fails Refusal {
  @needed.add("decode {module}.{function}")
  @trail.push(Visit { module, is_callback: function == "callback" })
  for step in steps {
    if step is :call(source) { @needed.add("link {source}.work in {module}.{function}") }
    if step is :fetch(_, source, name) | :invoke(source, name) {
      @needed.add("link {source}.{name} in {module}.{function}")
    }

    // In a cycle, this module's code can run before all of its imports have been looked for.
    if step is :fetch(_, source, _) | :call(source) | :invoke(source, _)
        and not @added.has(source) {
      fail absent(source, "{module}")
    }

    match step {
      :set(variable, number) => @values[(module, variable)] = :number(number)
      :offer(variable) => @values[(module, variable)] = :callback(module)
      :keep(variable) => @values[(module, variable)] = argument
      :fetch(variable, source, name) => {
        content = @use_import(module, function, source, name)
        @values[(module, variable)] = content
      }
      :call(other) => @work(other, :callback(module), "{module}.{function}")
      :invoke(_, _) | :call_back => {
        callee = if step is :invoke(source, name) {
          @use_import(module, function, source, name)
        } else {
          argument
        }

        if callee is :callback(other) { @invocations.add((module, other)) }
        _ = @invoke(callee, "{module}.{function}")
      }
      :throw => fail Refusal { text: "thrown {module}.{function}" }
    }
  }

  _ = @trail.pop()
}

// A `user` is a function, or none for the host.
fn why_named(user: Str?, module: Int, name: Str) -> Text {
  if user is none { asked_for } else { why_used(user, module, name) }
}

fn why_used(user: Str?, module: Int, name: Str) -> Text {
  "{user else "the host"} used {module}.{name}"
}

const asked_for = "the host asked for it"

fn Model.work(edit self, module: Int, argument: Content, user: Str?) fails Refusal {
  @initialize(module, why_named(user, module, "work"))
  if @plans[module].damage == :work { fail malformed("{module}.work") }
  @run(module, "work", @plans[module].work, argument)
}

fn Model.invoke(edit self, callee: Content, caller: Str) -> Int fails Refusal {
  :callback(module) = callee else fail Refusal { text: "uncallable {shown(callee)} in {caller}" }
  if @failures.get(module) is some(refusal) { fail refusal }
  if @plans[module].damage == :callback { fail malformed("{module}.callback") }
  @run(module, "callback", @plans[module].callback)
  module
}

fn Model.get(edit self, module: Int, name: Str) -> Content fails Refusal {
  found = @link(module, name, none)
  @values[found.variable]
}

fn Model.use_import(edit self, importer: Int, function: Str, source: Int, name: Str) -> Content
    fails Refusal {
  Found { route, variable } = @link(source, name, "{importer}.{function}")
  if variable.1 == callback_variable {
    @callback_routes.get_or_insert((importer, variable.0), Set()).add(route)
  }

  @values[variable]
}

fn variable_name(variable: Size) -> Text {
  if variable == callback_variable { "callback" } else { "{variable}" }
}

fn Model.link(edit self, module: Int, name: Str, user: Str?) -> Found fails Refusal {
  @initialize(module, why_named(user, module, name))
  var search = Search {}
  @search(module, name, [], edit search)
  Search { found, obstacles, visited } = search
  for other in visited { @needed.add("open {other}") }
  if obstacles.first() is some(first) {
    fail obstacles.first_where(each => each.text == @preferred_obstacle) else first
  }

  sources =
    Set.of(found.map(each => "{each.variable.0}.{variable_name(each.variable.1)}")).keys().sorted()
  if sources.size > 1 { fail Refusal { text: "ambiguous {module}.{name} {sources}" } }
  nearest = found.min_by(each => each.route.size)
    else fail Refusal { text: "missing {module}.{name}" }
  depth = @trail.size
  for other in nearest.route {
    @initialize(other, why_used(user, module, name))
    @trail.push(Visit { module: other })
  }

  if not @values.has(nearest.variable) {
    owner = nearest.variable.0
    if @finished.has(owner) { fail Refusal { text: "unset {sources[0]}" } }
    fail Refusal { text: "uninitialized {sources[0]}", chain: @trail[@setups_in_trail[owner]..] }
  }

  @trail.truncate(depth)
  nearest
}

// Tries every route that doesn't repeat itself. `asked` is the route so far.
fn Model.search(self, module: Int, name: Str, asked: List<(Int, Text)>, edit search: Search) {
  if asked.has((module, name)) { return }
  search.visited.push(module)
  if @plans[module].damage == :tables { return search.obstacles.push(malformed("{module}")) }
  var sources = @plans[module].exports.filter(entry => entry.0 == name).map(entry => entry.1)
  if sources.is_empty() {
    sources = @plans[module].forwards_all.map(other => Source.forwarded(other, name))
  }

  route = asked + [(module, name)]
  for source in sources {
    match source {
      :own(variable) =>
        search.found.push(Found { route: route.map(step => step.0), variable: (module, variable) })
      :forwarded(other, _) if not @added.has(other) =>
        search.obstacles.push(absent(other, "{module}"))
      :forwarded(other, original) => @search(other, original, route, edit search)
    }
  }
}

// Every setup that was cut short has failed, and so has whoever imports a failed module.
fn Model.spread(edit self, refusal: Refusal) {
  for _ in @plans {
    for module in @begun {
      has_failed_import =
        @plans[module].imports.any(other => not @plans[other].is_late and @failures.has(other))
      if has_failed_import or not @finished.has(module) {
        _ = @failures.get_or_insert(module, refusal)
      }
    }
  }
}

fn Model.answer(edit self, request: Request) -> Text {
  @trail.clear()
  @needs.clear()
  {
    match request {
      :add(module) => @add(module)
      :initialize(module) => @initialize(module, asked_for)
      :work(module) => @work(module, :number(-1), none)
      :get(module, name) => {
        content = @get(module, name)
        if content is :callback(_) { @held.push(content) }
        return "value {shown(content)}"
      }
      :invoke(module, name) => return "returned {@invoke(@get(module, name), "{module}.{name}")}"
      :link(module, name) => @links.push(@link(module, name, none).variable)
      :read(at) => if at < @links.size { return "read {shown(@values[@links[at]])}" }
      :call_held(at) => if at < @held.size { return "called {@invoke(@held[at], "")}" }
    }
  } catch refusal {
    @spread(refusal)
    @last_chain = refusal.chain
    return refusal.text
  }

  "done"
}

fn Model.status(self, module: Int) -> Text {
  if not @added.has(module) { return "absent" }
  if @failures.get(module) is some(refusal) { return refusal.text }
  if @finished.has(module) { "ready" } else { "dormant" }
}

// The same programs and requests, for the runtime.

// Half of the modules forward these too, so that their searches soon earn an index.
const empty_modules: List<Text> = List.filled_by(9, number => "empty{number}")

fn build(module: Int, plan: Plan) -> List<u8> {
  var built = ModuleBuilder(if plan.is_late { :late } else { :eager })
  for other in plan.imports { built.import_module("{other}") }
  for other in plan.forwards_all { built.forward_all("{other}") }
  if module % 2 == 0 {
    for name in empty_modules { built.forward_all(name) }
  }

  for variable in 0..2 { _ = built.variable("{variable}") }
  for (name, source) in plan.exports {
    match source {
      :own(variable) if variable == callback_variable => built.export_as(name, :function(0))
      :own(variable) => built.export_as(name, :variable(variable))
      :forwarded(other, original) => built.export_as(name, built.import_name("{other}", original))
    }
  }

  callback = compile(edit built, module, plan.callback, plan.damage == :callback)
  _ = built.function("callback", 0, callback)
  work = compile(edit built, module, plan.work, plan.damage == :work)
  built.export_as("work", built.function("work", 1, work))
  setup = compile(edit built, module, plan.setup, plan.damage == :setup)
  set_logged_setup(edit built, "{module}", setup)
  var bytes = built.to_bytes()
  if plan.damage == :header { bytes[0] = '?' }
  if plan.damage == :tables { bytes.truncate(bytes.size - 1) }
  bytes
}

// The callback is function 0, and an argument stays in register 0.
fn compile(
  edit built: ModuleBuilder,
  module: Int,
  steps: [Step],
  is_damaged: Bool,
) -> List<Instruction> {
  var code = List<Instruction>()
  for step in steps {
    match step {
      :set(variable, number) => code.extend([:int(1, number), :store(:variable(variable), 1)])
      :offer(variable) => code.extend([:load(1, :function(0)), :store(:variable(variable), 1)])
      :keep(variable) => code.push(:store(:variable(variable), 0))
      :fetch(variable, source, name) =>
        code.extend([:load(1, built.import_name("{source}", name)), :store(:variable(variable), 1)])
      :call(other) => code.extend([
        :load(1, built.import_name("{other}", "work")),
        :load(2, :function(0)),
        :call(1, 1, 1),
      ])
      :invoke(source, name) =>
        code.extend([:load(1, built.import_name("{source}", name)), :call(1, 1, 0)])
      :call_back => code.push(:call(1, 0, 0))
      :throw => code.push(:throw(0))
    }
  }

  code + [:int(1, module), if is_damaged { :jump(1000) } else { :ret(1) }]
}

type Host { runtime: Runtime, links: List<Link> = [], held: List<FunctionId> = [] }

fn Host.answer(edit self, request: Request, plans: [Plan]) -> Text fails Error {
  match request {
    :add(module) => @runtime.add_bytes("{module}", build(module, plans[module]))
    :initialize(module) => @runtime.initialize("{module}")
    :work(module) => _ = @runtime.call("{module}", "work", [:int(-1)])
    :get(module, name) => {
      content = @runtime.get("{module}", name)
      if content is :function(id) { @held.push(id) }
      return "value {content}"
    }
    :invoke(module, name) => return "returned {@runtime.call("{module}", name)}"
    :link(module, name) => @links.push(@runtime.link("{module}", name))
    :read(at) => if at < @links.size { return "read {@runtime.read(@links[at])}" }
    :call_held(at) => if at < @held.size { return "called {@runtime.call_function(@held[at])}" }
  }

  "done"
}

fn status_of(runtime: Runtime, module: Int) -> Text {
  match runtime.status("{module}") else return "absent" {
    :dormant => "dormant"
    :waiting | :running => "unfinished"
    :ready => "ready"
    :failed(error) => describe(error.value)
  }
}

// Each step has to be an import, or a call of a function that only came as a value.
fn Model.is_cycle(self, cycle: [Text], owner: Str) -> Bool {
  modules = cycle.map(name => name.to_int() else panic("modules are numbered"))
  cycle.size >= 2
    and cycle.first() == owner
    and cycle.last() == owner
    and every at in 1..modules.size {
      step = (modules[at - 1], modules[at])
      @plans[step.0].imports.has(step.1)
        or (@invocations.has(step) and (step.0 == step.1 or not @callback_routes.has(step)))
    }
}

// The ways that the last early read could be told, since a call can take any import that was used.
fn Model.last_ways(self) -> List<List<List<Text>>> {
  var ways: List<List<List<Text>>> = [[]]
  for at in 1..@last_chain.size {
    (from, to) = (@last_chain[at - 1].module, @last_chain[at].module)
    if from == to { continue }
    var routes: List<List<Int>> = [[to]]
    if @last_chain[at].is_callback and @callback_routes.get((from, to)) is some(used) {
      routes = used.keys()
    }

    steps = routes.map(route => ([from] + route).map(module => "{module}"))
    ways = ways.flat_map(way => steps.map(step => way + [step]))
  }

  ways
}

// Returns the work that an event reports, if it was done on one of the numbered modules.
fn work_of(event: Event) -> Text? {
  (module, work) = match event {
    :opened(name) => (name, "open {name}")
    :decoded(call) => (call.function.module, "decode {call.function}")
    :linked(link) => (link.target.module, "link {link.use.imported} in {link.use.function}")
    else => return none
  }

  if module.to_int() is none { none } else { work }
}

fn describe(error: Error) -> Text {
  match error {
    :fault(at) if at.fault is :thrown(_) => "thrown {at.function}"
    :fault(at) if at.fault is :not_a_function(callee) => "uncallable {callee} in {at.function}"
    :ambiguous(clash) => "ambiguous {clash.wanted} {clash.sources.map(each => "{each}").sorted()}"
    :missing_export(wanted) => "missing {wanted}"
    :unset(variable) => "unset {variable}"
    :uninitialized(early) => "uninitialized {early.variable}"
    :duplicate_module(name) => "duplicate {name}"
    :missing_module(missing) => "absent {missing.name} for {missing.importer else "the host"}"
    :malformed(bad) => "malformed {bad.module}{bad.function.map(name => ".{name}") else ""}"
    else => "unexpected: {error}"
  }
}

// Random programs.

fn random_name(edit rng: Rng) -> Text { ["x", "y", "z"][rng.below(3)] }

fn random_plan(edit rng: Rng, module: Int, module_count: Size, may_be_damaged: Bool) -> Plan {
  var imports = List.filled_by(module_count, other => other)
  rng.shuffle(edit imports)
  imports.truncate(rng.below(4))

  var exports = List<(Text, Source)>()
  for name in ["x", "y", "z", "z"] {
    if rng.below(3) == 0 { continue }
    if rng.below(3) == 0 and rng.choice(imports) is some(other) {
      exports.push((name, :forwarded(other, random_name(edit rng))))
    } else {
      exports.push((name, :own(rng.below(callback_variable + 1))))
    }
  }

  var setup = random_steps(edit rng, imports, module_count)
  for variable in 0..2 {
    if rng.below(10) == 0 { continue }
    setup.push(if rng.below(2) == 0 { :offer(variable) } else { :set(variable, rng.below(1000)) })
  }

  rng.shuffle(edit setup)
  var end_of_work: List<Step> = [:set(rng.below(2), rng.below(1000))]
  if rng.below(2) == 0 { end_of_work.push(:keep(rng.below(2))) }
  if rng.below(4) == 0 { end_of_work.push(:call_back) }
  Plan {
    is_late: rng.below(if module_count % 2 == 0 { 3 } else { 2 }) == 0,
    imports,
    forwards_all: imports.filter(_ => rng.below(2) == 0),
    exports,
    setup,
    work: random_steps(edit rng, imports, module) + end_of_work,
    callback: random_steps(edit rng, imports, 0).filter(step => step is not :invoke(_, _))
      + [:set(rng.below(2), rng.below(1000))],
    damage: if may_be_damaged and rng.below(4) == 0 { rng.choice(Damage.all) } else { none },
  }
}

// These only call the modules below `callee_limit`, so that `work` can't recurse forever.
fn random_steps(edit rng: Rng, imports: [Int], callee_limit: Int) -> List<Step> {
  var steps = List<Step>()
  for other in imports {
    if rng.below(4) == 0 {
      steps.push(:fetch(rng.below(2), other, random_name(edit rng)))
    }

    if rng.below(4) == 0 and other < callee_limit { steps.push(:call(other)) }
    if rng.below(6) == 0 { steps.push(:invoke(other, random_name(edit rng))) }
  }

  if rng.below(15) == 0 { steps.push(:throw) }
  steps
}

fn random_request(edit rng: Rng, module_count: Size) -> Request {
  module = rng.below(module_count)
  match rng.below(12) {
    0 => :add(module)
    1 => :initialize(module)
    2..=4 => :work(module)
    5 => :invoke(module, random_name(edit rng))
    6 => :link(module, random_name(edit rng))
    7 => :read(rng.below(3))
    8 => :call_held(rng.below(3))
    else => :get(module, random_name(edit rng))
  }
}

// Returns the first word of each answer.
fn compare(seed: u64) -> List<Text> {
  var rng = random.new(seed)
  module_count = 1 + rng.below(7)
  (has_damage, has_gaps) = (rng.below(3) == 0, rng.below(3) == 0)
  plans =
    List.filled_by(module_count, module => random_plan(edit rng, module, module_count, has_damage))
  var model = Model { plans }, host = Host { runtime: runtime_of([]) }
  for name in empty_modules { host.runtime.add(name, ModuleBuilder()) }
  var requests = List.filled_by(module_count, module => Request.add(module))
  if has_gaps { requests.retain(_ => rng.below(4) > 0) }
  for _ in 0..60 { requests.push(random_request(edit rng, module_count)) }

  requests.map(request => {
    var cycle: Uninitialized? = none
    actual = host.answer(request, plans) catch error {
      if error is :uninitialized(early) { cycle = early }
      describe(error)
    }

    model.preferred_obstacle = actual
    expected = model.answer(request)
    expect actual == expected
    if cycle is some(early) {
      expect model.is_cycle(early.cycle, early.variable.module)
      expect model.last_ways().any(way => is_same_way(early.cycle, way))
    }

    var needs = List<Text>()
    for event in host.runtime.take_trace() {
      if work_of(event) is some(work) { expect model.needed.has(work) }
      if event is :needed(need) and need.module.to_int() is not none { needs.push("{event}") }
    }

    expect needs == model.needs

    for module in 0..module_count {
      expect status_of(host.runtime, module) == model.status(module)
    }

    log = log_of(edit host.runtime)
    expect log == model.log.join(" ")
    expect Set.of(log.words().list()).size == log.words().count()  // No setup ran twice.
    "{expected.cut(' ').0}"
  })
}

test "the runtime agrees with the model" (seed: u64) { _ = compare(seed) }

test "the runtime agrees with the model on 10,000 programs, which give every kind of answer" {
  set_time_limit(120s)
  var kinds = Set<Text>()
  for seed in 0..10_000 { kinds.extend(compare(u64(seed))) }
  expect kinds.keys().sorted().join(" ")
    == "absent ambiguous called done duplicate malformed missing read returned thrown uncallable uninitialized unset value"
}

// Runs random programs on the runtime and on a plain model. The model has no bytecode, slots or
// links: it recurses over the imports, and looks every name up again each time.

import lazylink {
  Error, Event, FunctionId, Host, HostCall, HostModule, Instruction, Link, ModuleBuilder, Runtime,
  Status, Uninitialized, Value,
}
import random { Rng }
import ./helpers/logged { runtime_of, set_logged_setup, setup_log }
import ./helpers/outcomes { shown_status }
import ./helpers/ways { is_same_way }

// Modules are numbered. Each has the variables 0 and 1, and two functions. It exports `work`, and
// `callback` gets out as a value or under any name. A callback calls nothing, and returns its
// module's number.
data Plan {
  is_late: Bool,
  imports: List<Int>,
  forwards_all: List<Int>,
  exports: List<(Text, Source)>,
  setup: List<Step>,
  work: List<Step>,
  callback: List<Step>,
  damage: Damage?,
  is_host: Bool = false,  // Then both of its functions run an Errand.
}

// The host's module exports its two variables and its callback under these names.
const host_names: List<Text> = ["x", "y", "z"]

data Errand { requests: List<Request>, ending: Ending }
type Ending = carries_on | passes_on | refuses

type Damage = header | tables | setup | work | callback

type Source = own(Size) | forwarded(Int, Text)

// The model keeps a module's callback in this variable, which nothing stores into.
const callback_variable = 2

type Step =
  | set(Size, Int)
  | offer(Size)  // Stores the module's callback.
  | keep(Size)   // Stores `work`'s argument.
  | fetch(Size, Int, Text)
  | call(Int)          // Calls that module's `work` with this one's callback.
  | invoke(Int, Text)  // Calls an imported callback, or what an imported variable holds.
  | call_back          // Calls `work`'s argument.
  | throw

// The last two name one of the links or functions that the host has been given so far.
type Request =
  | add(Int)
  | initialize(Int)
  | get(Int, Text)
  | work(Int)
  | invoke(Int, Text)
  | link(Int, Text)
  | store(Int, Text, Int)
  | limit(Size?)
  | read(Size)
  | call_held(Size)

// The model.

type Content = number(Int) | callback(Int)

fn shown(content: Content) -> Text {
  if content is :number(n) { "{n}" } else { "<function>" }
}

// For an early read, `chain` is the modules from the variable's own setup to the read and back.
data Refusal { text: Text, chain: List<Visit> = [] }
data Visit { module: Int, is_callback: Bool = false }
data Found { route: List<Int>, variable: (Int, Size) }
data Search { found: List<Found> = [], obstacles: List<Refusal> = [], visited: List<Int> = [] }

// `inner` counts the steps of the requests inside this one.
data Allowance { limit: Size?, taken: Size = 0, inner: Size = 0 }

type Model {
  seed: u64,
  plans: List<Plan>,
  has_limits: Bool,
  limit: Size? = none,
  allowances: List<Allowance> = [],  // One for each request in progress.
  added: Set<Int> = Set(),
  begun: Set<Int> = Set(),
  finished: Set<Int> = Set(),
  failures: Map<Int, Refusal> = Map(),
  values: Map<(Int, Size), Content> = Map(),
  invocations: Set<(Int, Int)> = Set(),  // Which modules have called which others' callbacks.
  // The route of each import of another's callback that a module has used.
  callback_routes: Map<(Int, Int), Set<List<Int>>> = Map(),
  links: List<Found> = [],
  held: List<Content> = [],
  log: List<Text> = [],
  trail: List<Visit> = [],  // Each import, forward and call that's in progress.
  last_chain: List<Visit> = [],
  setups_in_trail: Map<Int, Size> = Map(),
  needs: List<Text> = [],     // Why each module was set up, since the last outermost request began.
  needed: Set<Text> = Set(),  // The work that the runtime has had a reason to do.
  host_calls: List<Text> = [],
  nesting: Size = 0,                 // How many of the host's functions are making a request.
  reports: Deque<Report> = Deque(),  // The runtime's, for the requests that haven't ended here.
  kinds: Set<Text> = Set(),
}

fn Model.add(edit self, module: Int) fails Refusal {
  if @added.has(module) { fail Refusal { text: "duplicate {module}" } }
  if @plans[module].damage == :header { fail malformed("{module}") }
  @added.add(module)
  @values[(module, callback_variable)] = :callback(module)
  if not @plans[module].is_host { return }
  for variable in 0..2 { @values[(module, variable)] = :number(variable) }
  @begun.add(module)
  @finished.add(module)
}

fn malformed(what: Str) -> Refusal { Refusal { text: "malformed {what}" } }

fn absent(module: Int, importer: Str) -> Refusal {
  Refusal { text: "absent {module} for {importer}" }
}

fn Model.initialize(edit self, module: Int, reason: Str) fails Refusal {
  if not @added.has(module) { fail absent(module, "the host") }
  if @failures.get(module) is some(refusal) { fail refusal }
  if not @begun.add(module) { return }
  plan = copy @plans[module]
  @needs.push("need {module}: {reason}")
  @needed.add("open {module}")
  @setups_in_trail[module] = @trail.size
  @trail.push(Visit { module })
  if plan.damage == :tables { fail malformed("{module}") }
  for other in plan.imports {
    if not @added.has(other) { fail absent(other, "{module}") }
    if not @plans[other].is_late { @initialize(other, "{module} imports it") }
  }

  if plan.damage == :setup { fail malformed("{module}.<setup>") }
  @take_step(module, "<setup>")  // It calls the log.
  @log.push("{module}")
  @run(module, "<setup>", plan.setup)
  @finished.add(module)
  _ = @trail.pop()
}

// These programs have no loops, so each step is a call.
fn Model.take_step(edit self, module: Int, function: Str) fails Refusal {
  last = @allowances.size - 1
  if @allowances[last].limit == @allowances[last].taken {
    fail Refusal { text: "stopped {module}.{function}" }
  }

  @allowances[last].taken += 1
  for edit outer in @allowances[..last] { outer.inner += 1 }
}

fn Model.next_limit(self) -> Size? {
  limit = try @limit
  for outer in @allowances {
    if outer.limit is some(first) {
      return if outer.inner >= 100 * first { 0 } else { limit }
    }
  }

  limit
}

fn Model.run(edit self, module: Int, function: Str, steps: [Step], argument: Content = :number(0))
    fails Refusal {
  @needed.add("decode {module}.{function}")
  @trail.push(Visit { module, is_callback: function == "callback" })
  for step in steps {
    if step is :call(source) { @needed.add("link {source}.work in {module}.{function}") }
    if step is :fetch(_, source, name) | :invoke(source, name) {
      @needed.add("link {source}.{name} in {module}.{function}")
    }

    // In a cycle, this module's code can run before all of its imports have been looked for.
    if step is :fetch(_, source, _) | :call(source) | :invoke(source, _)
        and not @added.has(source) {
      fail absent(source, "{module}")
    }

    match step {
      :set(variable, number) => @values[(module, variable)] = :number(number)
      :offer(variable) => @values[(module, variable)] = :callback(module)
      :keep(variable) => @values[(module, variable)] = argument
      :fetch(variable, source, name) => {
        content = @use_import(module, function, source, name)
        @values[(module, variable)] = content
      }
      :call(other) => {
        @initialize(other, why_used("{module}.{function}", other, "work"))
        @take_step(module, function)
        @work(other, :callback(module))
      }
      :invoke(_, _) | :call_back => {
        callee = if step is :invoke(source, name) {
          @use_import(module, function, source, name)
        } else {
          argument
        }

        @take_step(module, function)
        if callee is :callback(other) { @invocations.add((module, other)) }
        _ = @invoke(callee, "{module}.{function}")
      }
      :throw => fail Refusal { text: "thrown {module}.{function}" }
    }
  }

  _ = @trail.pop()
}

// A `user` is a function, or none for the host.
fn why_named(user: Str?, module: Int, name: Str) -> Text {
  if user is none { asked_for } else { why_used(user, module, name) }
}

fn why_used(user: Str?, module: Int, name: Str) -> Text {
  "{user else "the host"} used {module}.{name}"
}

const asked_for = "the host asked for it"

fn Model.work(edit self, module: Int, argument: Content) fails Refusal {
  if @plans[module].is_host {
    _ = @call_host(module, "work", [argument])
    return
  }

  if @plans[module].damage == :work { fail malformed("{module}.work") }
  @run(module, "work", @plans[module].work, argument)
}

fn Model.invoke(edit self, callee: Content, caller: Str) -> Int fails Refusal {
  :callback(module) = callee else fail Refusal { text: "uncallable {shown(callee)} in {caller}" }
  if @failures.get(module) is some(refusal) { fail refusal }
  if @plans[module].is_host { return @call_host(module, host_names[callback_variable], []) }
  if @plans[module].damage == :callback { fail malformed("{module}.callback") }
  @run(module, "callback", @plans[module].callback)
  module
}

fn Model.get(edit self, module: Int, name: Str) -> Content fails Refusal {
  found = @link(module, name, none)
  @values[found.variable]
}

fn Model.use_import(edit self, importer: Int, function: Str, source: Int, name: Str) -> Content
    fails Refusal {
  Found { route, variable } = @link(source, name, "{importer}.{function}")
  if variable.1 == callback_variable {
    @callback_routes.get_or_insert((importer, variable.0), Set()).add(route)
  }

  @values[variable]
}

fn Model.variable_name(self, module: Int, variable: Size) -> Text {
  if @plans[module].is_host { return host_names[variable] }
  if variable == callback_variable { "callback" } else { "{variable}" }
}

fn Model.link(edit self, module: Int, name: Str, user: Str?) -> Found fails Refusal {
  @initialize(module, why_named(user, module, name))
  var search = Search {}
  @search(module, name, [], edit search)
  Search { found, obstacles, visited } = search
  for other in visited {
    if not @plans[other].is_host { @needed.add("open {other}") }
  }

  // No rule says which is reported when a search meets several missing or damaged modules. If the
  // runtime's is one of them, the model chooses it.
  if obstacles.first() is some(first) {
    fail obstacles.first_where(each => each.text == @reports.first()?.answer) else first
  }

  sources = Set.of(
    found.map(each => "{each.variable.0}.{@variable_name(each.variable.0, each.variable.1)}")
  )
    .keys()
    .sorted()
  if sources.size > 1 { fail Refusal { text: "ambiguous {module}.{name} {sources}" } }
  nearest = found.min_by(each => each.route.size)
    else fail Refusal { text: "missing {module}.{name}" }
  depth = @trail.size
  for other in nearest.route {
    @initialize(other, why_used(user, module, name))
    @trail.push(Visit { module: other })
  }

  if not @values.has(nearest.variable) {
    owner = nearest.variable.0
    if @finished.has(owner) { fail Refusal { text: "unset {sources[0]}" } }
    fail Refusal { text: "uninitialized {sources[0]}", chain: @trail[@setups_in_trail[owner]..] }
  }

  @trail.truncate(depth)
  nearest
}

// Tries every route that doesn't repeat itself. `asked` is the route so far.
fn Model.search(self, module: Int, name: Str, asked: List<(Int, Text)>, edit search: Search) {
  if asked.has((module, name)) { return }
  search.visited.push(module)
  if @plans[module].damage == :tables { return search.obstacles.push(malformed("{module}")) }
  var sources = @plans[module].exports.filter(entry => entry.0 == name).map(entry => entry.1)
  if sources.is_empty() {
    sources = @plans[module].forwards_all.map(other => Source.forwarded(other, name))
  }

  route = asked + [(module, name)]
  for source in sources {
    match source {
      :own(variable) =>
        search.found.push(Found { route: route.map(step => step.0), variable: (module, variable) })
      :forwarded(other, _) if not @added.has(other) =>
        search.obstacles.push(absent(other, "{module}"))
      :forwarded(other, original) => @search(other, original, route, edit search)
    }
  }
}

fn Model.store(edit self, module: Int, name: Str, number: Int) fails Refusal {
  if not @added.has(module) { fail absent(module, "the host") }
  variable = host_names.find(name) else panic("a request has one of these names")
  if not @plans[module].is_host or variable == callback_variable {
    fail Refusal { text: "unstorable {module}.{name}" }
  }

  @values[(module, variable)] = :number(number)
}

fn Model.read(self, link: Found) -> Content fails Refusal {
  for module in link.route {
    if @failures.get(module) is some(refusal) { fail refusal }
  }

  @values[link.variable]
}

// Returns the call's number.
fn Model.call_host(edit self, module: Int, function: Str, arguments: [Content]) -> Int
    fails Refusal {
  @trail.push(Visit { module, is_callback: function != "work" })
  number = @host_calls.size
  @host_calls.push("{module}.{function} {arguments.map(argument => shown(argument))}")
  errand = random_errand(@seed, number, @nesting, @plans.size, @has_limits)
  for request in errand.requests {
    @nesting += 1
    refusal = @attempt(request)
    @nesting -= 1
    if refusal is some(passed_on) and errand.ending is :passes_on { fail passed_on }
  }

  if errand.ending is :refuses {
    fail Refusal { text: "refused {number} in {module}.{function}" }
  }

  _ = @trail.pop()
  number
}

// Every setup that the request began and cut short has failed, and so has whichever of those that
// it began imports a failed module.
fn Model.spread(edit self, refusal: Refusal, begun_earlier: Size) {
  for _ in @plans {
    for module in @begun.keys()[begun_earlier..] {
      has_failed_import =
        @plans[module].imports.any(other => not @plans[other].is_late and @failures.has(other))
      if has_failed_import or not @finished.has(module) {
        _ = @failures.get_or_insert(module, refusal)
      }
    }
  }
}

fn Model.answer(edit self, request: Request) -> Text fails Refusal {
  match request {
    :add(module) => @add(module)
    :initialize(module) => @initialize(module, asked_for)
    :work(module) => {
      @initialize(module, asked_for)
      @work(module, :number(-1))
    }
    :get(module, name) => {
      content = @get(module, name)
      if content is :callback(_) { @held.push(content) }
      return "value {shown(content)}"
    }
    :invoke(module, name) => return "returned {@invoke(@get(module, name), "{module}.{name}")}"
    :link(module, name) => @links.push(@link(module, name, none))
    :store(module, name, number) => @store(module, name, number)
    :limit(steps) => @limit = steps
    :read(at) => if at < @links.size { return "read {shown(@read(@links[at]))}" }
    :call_held(at) => if at < @held.size { return "called {@invoke(@held[at], "")}" }
  }

  "done"
}

// Makes a request, and expects it to end as the runtime's did.
fn Model.attempt(edit self, request: Request) -> Refusal? {
  (trail_size, begun_earlier) = (@trail.size, @begun.size)
  var refused: Refusal? = none
  @allowances.push(Allowance { limit: @next_limit() })
  expected = @answer(request) catch refusal {
    @spread(refusal, begun_earlier)
    @trail.truncate(trail_size)
    @last_chain = refusal.chain
    refused = refusal
    refusal.text
  }

  _ = @allowances.pop()
  report = @reports.pop_front() else panic("the runtime's host made as many requests")
  expect report.answer == expected
  expect report.statuses == List.filled_by(@plans.size, module => @status(module))
  if report.cycle is some(early) {
    expect @is_cycle(early.cycle, early.variable.module)
    expect @last_ways().any(way => is_same_way(early.cycle, way))
  }

  @kinds.add("{if @nesting > 0 { "inner-" } else { "" }}{expected.cut(' ').0}")
  refused
}

fn Model.status(self, module: Int) -> Text {
  if not @added.has(module) { return "absent" }
  if @failures.get(module) is some(refusal) { return refusal.text }
  if @finished.has(module) { return "ready" }
  if @begun.has(module) { "unfinished" } else { "dormant" }
}

// The same programs and requests, for the runtime.

// Half of the modules forward these too, so that their searches soon earn an index.
const empty_modules: List<Text> = List.filled_by(9, number => "empty{number}")

fn build(module: Int, plan: Plan) -> List<u8> {
  var built = ModuleBuilder(if plan.is_late { :late } else { :eager })
  for other in plan.imports { built.import_module("{other}") }
  for other in plan.forwards_all { built.forward_all("{other}") }
  if module % 2 == 0 {
    for name in empty_modules { built.forward_all(name) }
  }

  for variable in 0..2 { _ = built.variable("{variable}") }
  for (name, source) in plan.exports {
    match source {
      :own(variable) if variable == callback_variable => built.export_as(name, :function(0))
      :own(variable) => built.export_as(name, :variable(variable))
      :forwarded(other, original) => built.export_as(name, built.import_name("{other}", original))
    }
  }

  callback = compile(edit built, module, plan.callback, plan.damage == :callback)
  _ = built.function("callback", 0, callback)
  work = compile(edit built, module, plan.work, plan.damage == :work)
  built.export_as("work", built.function("work", 1, work))
  setup = compile(edit built, module, plan.setup, plan.damage == :setup)
  set_logged_setup(edit built, "{module}", setup)
  var bytes = built.to_bytes()
  if plan.damage == :header { bytes[0] = '?' }
  if plan.damage == :tables { bytes.truncate(bytes.size - 1) }
  bytes
}

// The callback is function 0, and an argument stays in register 0.
fn compile(
  edit built: ModuleBuilder,
  module: Int,
  steps: [Step],
  is_damaged: Bool,
) -> List<Instruction> {
  var code = List<Instruction>()
  for step in steps {
    match step {
      :set(variable, number) => code.extend([:int(1, number), :store(:variable(variable), 1)])
      :offer(variable) => code.extend([:load(1, :function(0)), :store(:variable(variable), 1)])
      :keep(variable) => code.push(:store(:variable(variable), 0))
      :fetch(variable, source, name) =>
        code.extend([:load(1, built.import_name("{source}", name)), :store(:variable(variable), 1)])
      :call(other) => code.extend([
        :load(1, built.import_name("{other}", "work")),
        :load(2, :function(0)),
        :call(1, 1, 1),
      ])
      :invoke(source, name) =>
        code.extend([:load(1, built.import_name("{source}", name)), :call(1, 1, 0)])
      :call_back => code.push(:call(1, 0, 0))
      :throw => code.push(:throw(0))
    }
  }

  code + [:int(1, module), if is_damaged { :jump(1000) } else { :ret(1) }]
}

fn host_module() -> HostModule {
  var module = HostModule()
  for variable in 0..2 { module.variable(host_names[variable], :int(variable)) }
  module.function(host_names[callback_variable], 0)
  module.function("work", 1)
  module
}

// How a request ended.
data Report { answer: Text, cycle: Uninitialized?, statuses: List<Text> }

type Driver {
  seed: u64,
  plans: List<Plan>,
  has_limits: Bool,
  links: List<Link> = [],
  held: List<FunctionId> = [],
  calls: List<Text> = [],
  nesting: Size = 0,
  reports: Deque<Report> = Deque(),
}

Driver is Host {
  fn answer(edit runtime: Runtime<Driver>, call: HostCall) -> Value fails Error {
    number = runtime.host.calls.size
    runtime.host.calls.push("{call.function} {call.arguments.map(argument => "{argument}")}")
    errand = random_errand(
      runtime.host.seed, number, runtime.host.nesting, runtime.host.plans.size,
      runtime.host.has_limits,
    )
    for request in errand.requests {
      runtime.host.nesting += 1
      error = perform_and_report(edit runtime, request)
      runtime.host.nesting -= 1
      if error is some(passed_on) and errand.ending is :passes_on { fail passed_on }
    }

    if errand.ending is :refuses { fail call.refusal("{number}") }
    :int(number)
  }
}

fn perform_and_report(edit runtime: Runtime<Driver>, request: Request) -> Error? {
  var failure: Error? = none
  answer = perform(edit runtime, request) catch error {
    failure = error
    describe(error)
  }

  cycle = if failure is some(:uninitialized(early)) { early } else { none }
  statuses =
    List.filled_by(runtime.host.plans.size, module => describe_status(runtime.status("{module}")))
  runtime.host.reports.push_back(Report { answer, cycle, statuses })
  failure
}

fn perform(edit runtime: Runtime<Driver>, request: Request) -> Text fails Error {
  match request {
    :add(module) if runtime.host.plans[module].is_host =>
      runtime.add_host_module("{module}", host_module())
    :add(module) => runtime.add_bytes("{module}", build(module, runtime.host.plans[module]))
    :initialize(module) => runtime.initialize("{module}")
    :work(module) => _ = runtime.call("{module}", "work", [:int(-1)])
    :get(module, name) => {
      content = runtime.get("{module}", name)
      if content is :function(id) { runtime.host.held.push(id) }
      return "value {content}"
    }
    :invoke(module, name) => return "returned {runtime.call("{module}", name)}"
    :link(module, name) => {
      link = runtime.link("{module}", name)
      runtime.host.links.push(link)
    }
    :store(module, name, number) => runtime.store("{module}", name, :int(number))
    :limit(steps) => runtime.set_step_limit(steps)
    :read(at) => if runtime.host.links.get(at) is some(link) { return "read {runtime.read(link)}" }
    :call_held(at) => if runtime.host.held.get(at) is some(id) {
      return "called {runtime.call_function(id)}"
    }
  }

  "done"
}

// Each step has to be an import, a call of a function that only came as a value, or the host's.
fn Model.is_cycle(self, cycle: [Text], owner: Str) -> Bool {
  modules = cycle.map(name => name.to_int() else panic("modules are numbered"))
  cycle.size >= 2
    and cycle.first() == owner
    and cycle.last() == owner
    and every at in 1..modules.size {
      step = (modules[at - 1], modules[at])
      @plans[step.0].imports.has(step.1)
        or @plans[step.0].is_host
        or (@invocations.has(step) and (step.0 == step.1 or not @callback_routes.has(step)))
    }
}

// The ways that the last early read could be told, since a call can take any import that was used.
fn Model.last_ways(self) -> List<List<List<Text>>> {
  var ways: List<List<List<Text>>> = [[]]
  for at in 1..@last_chain.size {
    (from, to) = (@last_chain[at - 1].module, @last_chain[at].module)
    if from == to { continue }
    var routes: List<List<Int>> = [[to]]
    if @last_chain[at].is_callback and @callback_routes.get((from, to)) is some(used) {
      routes = used.keys()
    }

    steps = routes.map(route => ([from] + route).map(module => "{module}"))
    ways = ways.flat_map(way => steps.map(step => way + [step]))
  }

  ways
}

// Returns the work that an event reports, if it was done on one of the numbered modules.
fn work_of(event: Event) -> Text? {
  (module, work) = match event {
    :opened(name) => (name, "open {name}")
    :decoded(call) => (call.function.module, "decode {call.function}")
    :linked(link) => (link.target.module, "link {link.use.imported} in {link.use.function}")
    else => return none
  }

  if module.to_int() is none { none } else { work }
}

// In the model's words, which don't tell a waiting module from a running one.
fn describe_status(status: Status?) -> Text {
  match status {
    some(:waiting | :running) => "unfinished"
    some(:failed(error)) => describe(error.value)
    else => shown_status(status)
  }
}

fn describe(error: Error) -> Text {
  match error {
    :fault(at) if at.fault is :thrown(_) => "thrown {at.function}"
    :fault(at) if at.fault is :not_a_function(callee) => "uncallable {callee} in {at.function}"
    :fault(at) if at.fault is :refused(why) => "refused {why} in {at.function}"
    :fault(at) if at.fault is :step_limit_reached => "stopped {at.function}"
    :not_a_host_variable(target) => "unstorable {target}"
    :ambiguous(clash) => "ambiguous {clash.wanted} {clash.sources.map(each => "{each}").sorted()}"
    :missing_export(wanted) => "missing {wanted}"
    :unset(variable) => "unset {variable}"
    :uninitialized(early) => "uninitialized {early.variable}"
    :duplicate_module(name) => "duplicate {name}"
    :missing_module(missing) => "absent {missing.name} for {missing.importer else "the host"}"
    :malformed(bad) => "malformed {bad.module}{bad.function.map(name => ".{name}") else ""}"
    else => "unexpected: {error}"
  }
}

// Random programs.

fn random_name(edit rng: Rng) -> Text { ["x", "y", "z"][rng.below(3)] }

fn random_plan(edit rng: Rng, module: Int, module_count: Size, may_be_damaged: Bool) -> Plan {
  var imports = List.filled_by(module_count, other => other)
  rng.shuffle(edit imports)
  imports.truncate(rng.below(4))

  var exports = List<(Text, Source)>()
  for name in ["x", "y", "z", "z"] {
    if rng.below(3) == 0 { continue }
    if rng.below(3) == 0 and rng.choice(imports) is some(other) {
      exports.push((name, :forwarded(other, random_name(edit rng))))
    } else {
      exports.push((name, :own(rng.below(callback_variable + 1))))
    }
  }

  var setup = random_steps(edit rng, imports, module_count)
  for variable in 0..2 {
    if rng.below(10) == 0 { continue }
    setup.push(if rng.below(2) == 0 { :offer(variable) } else { :set(variable, rng.below(1000)) })
  }

  rng.shuffle(edit setup)
  var end_of_work: List<Step> = [:set(rng.below(2), rng.below(1000))]
  if rng.below(2) == 0 { end_of_work.push(:keep(rng.below(2))) }
  if rng.below(4) == 0 { end_of_work.push(:call_back) }
  Plan {
    is_late: rng.below(if module_count % 2 == 0 { 3 } else { 2 }) == 0,
    imports,
    forwards_all: imports.filter(_ => rng.below(2) == 0),
    exports,
    setup,
    work: random_steps(edit rng, imports, module) + end_of_work,
    callback: random_steps(edit rng, imports, 0).filter(step => step is not :invoke(_, _))
      + [:set(rng.below(2), rng.below(1000))],
    damage: if may_be_damaged and rng.below(4) == 0 { rng.choice(Damage.all) } else { none },
  }
}

// These only call the modules below `callee_limit`, so that `work` can't recurse forever.
fn random_steps(edit rng: Rng, imports: [Int], callee_limit: Int) -> List<Step> {
  var steps = List<Step>()
  for other in imports {
    if rng.below(4) == 0 {
      steps.push(:fetch(rng.below(2), other, random_name(edit rng)))
    }

    if rng.below(4) == 0 and other < callee_limit { steps.push(:call(other)) }
    if rng.below(6) == 0 { steps.push(:invoke(other, random_name(edit rng))) }
  }

  if rng.below(15) == 0 { steps.push(:throw) }
  steps
}

fn random_request(edit rng: Rng, module_count: Size) -> Request {
  module = rng.below(module_count)
  match rng.below(12) {
    0 => :add(module)
    1 => :initialize(module)
    2..=4 => :work(module)
    5 => :invoke(module, random_name(edit rng))
    6 => :link(module, random_name(edit rng))
    7 => :read(rng.below(3))
    8 => :call_held(rng.below(3))
    else => :get(module, random_name(edit rng))
  }
}

fn random_request_with_host(edit rng: Rng, module_count: Size) -> Request {
  if rng.below(10) > 0 { return random_request(edit rng, module_count) }
  :store(rng.below(2) * rng.below(module_count), random_name(edit rng), rng.below(1000))
}

// Sets, changes or removes the step limit ahead of some of the requests.
fn with_limits(edit rng: Rng, requests: [Request]) -> List<Request> {
  var mixed = List<Request>()
  for request in requests {
    if rng.below(4) == 0 {
      mixed.push(:limit(if rng.below(5) == 0 { none } else { rng.below(10) }))
    }

    mixed.push(request)
  }

  mixed
}

// Makes module 0 the host's, and has about half of the others call it.
fn add_host(edit rng: Rng, edit plans: List<Plan>) {
  plans[0] = Plan {
    is_late: false,
    imports: [],
    forwards_all: [],
    exports: List.filled_by(3, variable => (copy host_names[variable], Source.own(variable))),
    setup: [],
    work: [],
    callback: [],
    damage: none,
    is_host: true,
  }

  for edit plan in plans[1..] {
    if rng.below(3) == 0 { continue }
    plan.imports.push_unique(0)
    if rng.below(4) > 0 { plan.setup.insert(rng.below(plan.setup.size + 1), :call(0)) }
    if rng.below(4) == 0 { plan.work.insert(rng.below(plan.work.size + 1), :call(0)) }
  }
}

// What the host does for the call that has this number. It stops a recursion by doing nothing.
fn random_errand(
  seed: u64,
  number: Int,
  nesting: Size,
  module_count: Size,
  has_limits: Bool,
) -> Errand {
  var rng = random.new(seed *% 1_000_003 +% u64(number))
  count = if nesting < 3 { rng.below(5) } else { 0 }
  requests = List.filled_by(count, _ => random_request_with_host(edit rng, module_count))
  Errand {
    requests: if has_limits { with_limits(edit rng, requests) } else { requests },
    ending: match rng.below(10) {
      0 => :refuses
      1..=2 => :passes_on
      else => :carries_on
    },
  }
}

// Returns the first word of each answer.
fn compare(seed: u64, has_host: Bool = false, has_limits: Bool = false) -> Set<Text> {
  var rng = random.new(seed)
  module_count = 1 + rng.below(7) + Int(has_host)
  (has_damage, has_gaps) = (rng.below(3) == 0, rng.below(3) == 0)
  var plans =
    List.filled_by(module_count, module => random_plan(edit rng, module, module_count, has_damage))
  if has_host { add_host(edit rng, edit plans) }
  var model = Model { seed, plans, has_limits }
  var runtime = runtime_of([], Driver { seed, plans, has_limits })
  for name in empty_modules { runtime.add(name, ModuleBuilder()) }
  var requests = List.filled_by(module_count, module => Request.add(module))
  if has_gaps { requests.retain(_ => rng.below(4) > 0) }
  if has_host {
    for _ in 0..20 {
      requests.push(random_request_with_host(edit rng, module_count))
    }
  } else {
    for _ in 0..60 { requests.push(random_request(edit rng, module_count)) }
  }

  if has_limits { requests = with_limits(edit rng, requests) }
  for request in requests {
    _ = perform_and_report(edit runtime, request)
    model.reports = replace(edit runtime.host.reports, Deque())
    model.needs.clear()
    _ = model.attempt(request)
    expect model.reports.is_empty() and runtime.host.calls == model.host_calls

    var needs = List<Text>()
    for event in runtime.take_trace() {
      if work_of(event) is some(work) { expect model.needed.has(work) }
      if event is :needed(need) and need.module.to_int() is not none { needs.push("{event}") }
    }

    expect needs == model.needs

    log = setup_log(edit runtime)
    expect log == model.log.join(" ")
    expect Set.of(log.words().list()).size == log.words().count()  // No setup ran twice.
  }

  model.kinds
}

test "the runtime agrees with the model" (seed: u64, has_host: Bool, has_limits: Bool) {
  _ = compare(seed, has_host, has_limits)
}

test "the runtime agrees with the model on 10,000 programs, which give every kind of answer" {
  set_time_limit(120s)
  var kinds = Set<Text>()
  for seed in 0..10_000 { kinds.add_all(compare(u64(seed))) }
  expect kinds.keys().sorted().join(" ")
    == "absent ambiguous called done duplicate malformed missing read returned thrown uncallable uninitialized unset value"
}

test "it agrees on 10,000 with a host that calls back, and is given every kind of answer too" {
  set_time_limit(120s)
  var kinds = Set<Text>()
  for seed in 0..10_000 { kinds.add_all(compare(u64(seed), has_host: true)) }
  every_kind = "absent ambiguous called done duplicate malformed missing read refused returned thrown uncallable uninitialized unset unstorable value"
  expect kinds == Set.of(every_kind.words().list().flat_map(kind => ["{kind}", "inner-{kind}"]))
}

test "it agrees on 5,000 with step limits, which stop both outer and inner requests" {
  set_time_limit(120s)
  var kinds = Set<Text>()
  for seed in 0..5000 {
    kinds.add_all(compare(u64(seed), has_host: seed % 4 > 0, has_limits: true))
  }

  expect kinds.has("stopped") and kinds.has("inner-stopped")
}

// What each request should do, worked out with no bytecode, slots or links. The model recurses over
// the imports, and looks every name up again each time. It uses none of the runtime's code.

import ../helpers/ways { is_same_way }
import ./generator { random_errand }
import ./plans { Plan, Report, Request, Source, Step, callback_variable, host_names }

pub type Content = number(Int) | callback(Int)

fn shown(content: Content) -> Text {
  if content is :number(n) { "{n}" } else { "<function>" }
}

// For an early read, `chain` is the modules from the variable's own setup to the read and back.
pub data Refusal { text: Text, chain: List<Visit> = [] }
pub data Visit { module: Int, is_callback: Bool = false }
pub data Found { route: List<Int>, variable: (Int, Size) }
data Search { found: List<Found> = [], obstacles: List<Refusal> = [], visited: List<Int> = [] }

// `inner` counts the steps of the requests inside this one.
pub data Allowance { limit: Size?, taken: Size = 0, inner: Size = 0 }

pub data Model {
  seed: u64,
  plans: List<Plan>,
  has_limits: Bool,
  limit: Size? = none,
  allowances: List<Allowance> = [],  // One for each request in progress.
  added: Set<Int> = Set(),
  begun: Set<Int> = Set(),
  finished: Set<Int> = Set(),
  failures: Map<Int, Refusal> = Map(),
  values: Map<(Int, Size), Content> = Map(),
  invocations: Set<(Int, Int)> = Set(),  // Which modules have called which others' callbacks.
  // The route of each import of another's callback that a module has used.
  callback_routes: Map<(Int, Int), Set<List<Int>>> = Map(),
  links: List<Found> = [],
  held: List<Content> = [],
  log: List<Text> = [],
  trail: List<Visit> = [],  // Each import, forward and call that's in progress.
  last_chain: List<Visit> = [],
  setups_in_trail: Map<Int, Size> = Map(),
  needs: List<Text> = [],     // Why each module was set up, since the last outermost request began.
  needed: Set<Text> = Set(),  // The work that the runtime has had a reason to do.
  host_calls: List<Text> = [],
  nesting: Size = 0,                 // How many of the host's functions are making a request.
  reports: Deque<Report> = Deque(),  // The runtime's, for the requests that haven't ended here.
  kinds: Set<Text> = Set(),
}

fn Model.add(edit self, module: Int) fails Refusal {
  if @added.has(module) { fail Refusal { text: "duplicate {module}" } }
  if @plans[module].damage == :header { fail malformed("{module}") }
  @added.add(module)
  @values[(module, callback_variable)] = :callback(module)
  if not @plans[module].is_host { return }
  for variable in 0..2 { @values[(module, variable)] = :number(variable) }
  @begun.add(module)
  @finished.add(module)
}

fn malformed(what: Str) -> Refusal { Refusal { text: "malformed {what}" } }

fn absent(module: Int, importer: Str) -> Refusal {
  Refusal { text: "absent {module} for {importer}" }
}

fn Model.initialize(edit self, module: Int, reason: Str) fails Refusal {
  if not @added.has(module) { fail absent(module, "the host") }
  if @failures.get(module) is some(refusal) { fail refusal }
  if not @begun.add(module) { return }
  plan = copy @plans[module]
  @needs.push("need {module}: {reason}")
  @needed.add("open {module}")
  @setups_in_trail[module] = @trail.size
  @trail.push(Visit { module })
  if plan.damage == :tables { fail malformed("{module}") }
  for other in plan.imports {
    if not @added.has(other) { fail absent(other, "{module}") }
    if not @plans[other].is_late { @initialize(other, "{module} imports it") }
  }

  if plan.damage == :setup { fail malformed("{module}.<setup>") }
  @take_step(module, "<setup>")  // It calls the log.
  @log.push("{module}")
  @run(module, "<setup>", plan.setup)
  @finished.add(module)
  _ = @trail.pop()
}

// These programs have no loops, so each step is a call.
fn Model.take_step(edit self, module: Int, function: Str) fails Refusal {
  last = @allowances.size - 1
  if @allowances[last].limit == @allowances[last].taken {
    fail Refusal { text: "stopped {module}.{function}" }
  }

  @allowances[last].taken += 1
  for edit outer in @allowances[..last] { outer.inner += 1 }
}

fn Model.next_limit(self) -> Size? {
  limit = try @limit
  for outer in @allowances {
    if outer.limit is some(first) {
      return if outer.inner >= 100 * first { 0 } else { limit }
    }
  }

  limit
}

fn Model.run(edit self, module: Int, function: Str, steps: [Step], argument: Content = :number(0))
    fails Refusal {
  @needed.add("decode {module}.{function}")
  @trail.push(Visit { module, is_callback: function == "callback" })
  for step in steps {
    if step is :call(source) { @needed.add("link {source}.work in {module}.{function}") }
    if step is :fetch(_, source, name) | :invoke(source, name) {
      @needed.add("link {source}.{name} in {module}.{function}")
    }

    // In a cycle, this module's code can run before all of its imports have been looked for.
    if step is :fetch(_, source, _) | :call(source) | :invoke(source, _)
        and not @added.has(source) {
      fail absent(source, "{module}")
    }

    match step {
      :set(variable, number) => @values[(module, variable)] = :number(number)
      :offer(variable) => @values[(module, variable)] = :callback(module)
      :keep(variable) => @values[(module, variable)] = argument
      :fetch(variable, source, name) => {
        content = @use_import(module, function, source, name)
        @values[(module, variable)] = content
      }
      :call(other) => {
        @initialize(other, why_used("{module}.{function}", other, "work"))
        @take_step(module, function)
        @work(other, :callback(module))
      }
      :invoke(_, _) | :call_back => {
        callee = if step is :invoke(source, name) {
          @use_import(module, function, source, name)
        } else {
          argument
        }

        @take_step(module, function)
        if callee is :callback(other) { @invocations.add((module, other)) }
        _ = @invoke(callee, "{module}.{function}")
      }
      :throw => fail Refusal { text: "thrown {module}.{function}" }
    }
  }

  _ = @trail.pop()
}

// A `user` is a function, or none for the host.
fn why_named(user: Str?, module: Int, name: Str) -> Text {
  if user is none { asked_for } else { why_used(user, module, name) }
}

fn why_used(user: Str?, module: Int, name: Str) -> Text {
  "{user else "the host"} used {module}.{name}"
}

const asked_for = "the host asked for it"

fn Model.work(edit self, module: Int, argument: Content) fails Refusal {
  if @plans[module].is_host {
    _ = @call_host(module, "work", [argument])
    return
  }

  if @plans[module].damage == :work { fail malformed("{module}.work") }
  @run(module, "work", @plans[module].work, argument)
}

fn Model.invoke(edit self, callee: Content, caller: Str) -> Int fails Refusal {
  :callback(module) = callee else fail Refusal { text: "uncallable {shown(callee)} in {caller}" }
  if @failures.get(module) is some(refusal) { fail refusal }
  if @plans[module].is_host { return @call_host(module, host_names[callback_variable], []) }
  if @plans[module].damage == :callback { fail malformed("{module}.callback") }
  @run(module, "callback", @plans[module].callback)
  module
}

fn Model.get(edit self, module: Int, name: Str) -> Content fails Refusal {
  found = @link(module, name, none)
  @values[found.variable]
}

fn Model.use_import(edit self, importer: Int, function: Str, source: Int, name: Str) -> Content
    fails Refusal {
  Found { route, variable } = @link(source, name, "{importer}.{function}")
  if variable.1 == callback_variable {
    @callback_routes.get_or_insert((importer, variable.0), Set()).add(route)
  }

  @values[variable]
}

fn Model.variable_name(self, module: Int, variable: Size) -> Text {
  if @plans[module].is_host { return host_names[variable] }
  if variable == callback_variable { "callback" } else { "{variable}" }
}

fn Model.link(edit self, module: Int, name: Str, user: Str?) -> Found fails Refusal {
  @initialize(module, why_named(user, module, name))
  var search = Search {}
  @search(module, name, [], edit search)
  Search { found, obstacles, visited } = search
  for other in visited {
    if not @plans[other].is_host { @needed.add("open {other}") }
  }

  // No rule says which is reported when a search meets several missing or damaged modules. If the
  // runtime's is one of them, the model chooses it.
  if obstacles.first() is some(first) {
    fail obstacles.first_where(each => each.text == @reports.first()?.answer) else first
  }

  sources = Set.of(
    found.map(each => "{each.variable.0}.{@variable_name(each.variable.0, each.variable.1)}")
  )
    .keys()
    .sorted()
  if sources.size > 1 { fail Refusal { text: "ambiguous {module}.{name} {sources}" } }
  nearest = found.min_by(each => each.route.size)
    else fail Refusal { text: "missing {module}.{name}" }
  depth = @trail.size
  for other in nearest.route {
    @initialize(other, why_used(user, module, name))
    @trail.push(Visit { module: other })
  }

  if not @values.has(nearest.variable) {
    owner = nearest.variable.0
    if @finished.has(owner) { fail Refusal { text: "unset {sources[0]}" } }
    fail Refusal { text: "uninitialized {sources[0]}", chain: @trail[@setups_in_trail[owner]..] }
  }

  @trail.truncate(depth)
  nearest
}

// Tries every route that doesn't repeat itself. `asked` is the route so far.
fn Model.search(self, module: Int, name: Str, asked: List<(Int, Text)>, edit search: Search) {
  if asked.has((module, name)) { return }
  search.visited.push(module)
  if @plans[module].damage == :tables { return search.obstacles.push(malformed("{module}")) }
  var sources = @plans[module].exports.filter(entry => entry.0 == name).map(entry => entry.1)
  if sources.is_empty() {
    sources = @plans[module].forwards_all.map(other => Source.forwarded(other, name))
  }

  route = asked + [(module, name)]
  for source in sources {
    match source {
      :own(variable) =>
        search.found.push(Found { route: route.map(step => step.0), variable: (module, variable) })
      :forwarded(other, _) if not @added.has(other) =>
        search.obstacles.push(absent(other, "{module}"))
      :forwarded(other, original) => @search(other, original, route, edit search)
    }
  }
}

fn Model.store(edit self, module: Int, name: Str, number: Int) fails Refusal {
  if not @added.has(module) { fail absent(module, "the host") }
  variable = host_names.find(name) else panic("a request has one of these names")
  if not @plans[module].is_host or variable == callback_variable {
    fail Refusal { text: "unstorable {module}.{name}" }
  }

  @values[(module, variable)] = :number(number)
}

fn Model.read(self, link: Found) -> Content fails Refusal {
  for module in link.route {
    if @failures.get(module) is some(refusal) { fail refusal }
  }

  @values[link.variable]
}

// Returns the call's number.
fn Model.call_host(edit self, module: Int, function: Str, arguments: [Content]) -> Int
    fails Refusal {
  @trail.push(Visit { module, is_callback: function != "work" })
  number = @host_calls.size
  @host_calls.push("{module}.{function} {arguments.map(argument => shown(argument))}")
  errand = random_errand(@seed, number, @nesting, @plans.size, @has_limits)
  for request in errand.requests {
    @nesting += 1
    refusal = @attempt(request)
    @nesting -= 1
    if refusal is some(passed_on) and errand.ending is :passes_on { fail passed_on }
  }

  if errand.ending is :refuses {
    fail Refusal { text: "refused {number} in {module}.{function}" }
  }

  _ = @trail.pop()
  number
}

// Every setup that the request began and cut short has failed, and so has whichever of those that
// it began imports a failed module.
fn Model.spread(edit self, refusal: Refusal, begun_earlier: Size) {
  for _ in @plans {
    for module in @begun.keys()[begun_earlier..] {
      has_failed_import =
        @plans[module].imports.any(other => not @plans[other].is_late and @failures.has(other))
      if has_failed_import or not @finished.has(module) {
        _ = @failures.get_or_insert(module, refusal)
      }
    }
  }
}

fn Model.answer(edit self, request: Request) -> Text fails Refusal {
  match request {
    :add(module) => @add(module)
    :initialize(module) => @initialize(module, asked_for)
    :work(module) => {
      @initialize(module, asked_for)
      @work(module, :number(-1))
    }
    :get(module, name) => {
      content = @get(module, name)
      if content is :callback(_) { @held.push(content) }
      return "value {shown(content)}"
    }
    :invoke(module, name) => return "returned {@invoke(@get(module, name), "{module}.{name}")}"
    :link(module, name) => @links.push(@link(module, name, none))
    :store(module, name, number) => @store(module, name, number)
    :limit(steps) => @limit = steps
    :read(at) => if at < @links.size { return "read {shown(@read(@links[at]))}" }
    :call_held(at) => if at < @held.size { return "called {@invoke(@held[at], "")}" }
  }

  "done"
}

// Makes a request, and expects it to end as the runtime's did.
pub fn Model.attempt(edit self, request: Request) -> Refusal? {
  (trail_size, begun_earlier) = (@trail.size, @begun.size)
  var refused: Refusal? = none
  @allowances.push(Allowance { limit: @next_limit() })
  expected = @answer(request) catch refusal {
    @spread(refusal, begun_earlier)
    @trail.truncate(trail_size)
    @last_chain = refusal.chain
    refused = refusal
    refusal.text
  }

  _ = @allowances.pop()
  report = @reports.pop_front() else panic("the runtime's host made as many requests")
  expect report.answer == expected
  expect report.statuses == List.filled_by(@plans.size, module => @status(module))
  if report.cycle is some(early) {
    expect @is_cycle(early.cycle, early.variable.module)
    expect @last_ways().any(way => is_same_way(early.cycle, way))
  }

  @kinds.add("{if @nesting > 0 { "inner-" } else { "" }}{expected.cut(' ').0}")
  refused
}

// Each step has to be an import, a call of a function that only came as a value, or the host's.
fn Model.is_cycle(self, cycle: [Text], owner: Str) -> Bool {
  modules = cycle.map(name => name.to_int() else panic("modules are numbered"))
  cycle.size >= 2
    and cycle.first() == owner
    and cycle.last() == owner
    and every at in 1..modules.size {
      step = (modules[at - 1], modules[at])
      @plans[step.0].imports.has(step.1)
        or @plans[step.0].is_host
        or (@invocations.has(step) and (step.0 == step.1 or not @callback_routes.has(step)))
    }
}

// The ways that the last early read could be told, since a call can take any import that was used.
fn Model.last_ways(self) -> List<List<List<Text>>> {
  var ways: List<List<List<Text>>> = [[]]
  for at in 1..@last_chain.size {
    (from, to) = (@last_chain[at - 1].module, @last_chain[at].module)
    if from == to { continue }
    var routes: List<List<Int>> = [[to]]
    if @last_chain[at].is_callback and @callback_routes.get((from, to)) is some(used) {
      routes = used.keys()
    }

    steps = routes.map(route => ([from] + route).map(module => "{module}"))
    ways = ways.flat_map(way => steps.map(step => way + [step]))
  }

  ways
}

fn Model.status(self, module: Int) -> Text {
  if not @added.has(module) { return "absent" }
  if @failures.get(module) is some(refusal) { return refusal.text }
  if @finished.has(module) { return "ready" }
  if @begun.has(module) { "unfinished" } else { "dormant" }
}

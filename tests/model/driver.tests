// The runtime's host. It makes each request, and reports in the model's words how that ended.

import lazylink { Error, Event, FunctionId, Host, HostCall, Link, Runtime, Status, Value }
import ../helpers/outcomes { shown_status }
import ./compiler { build, host_module }
import ./generator { random_errand }
import ./plans { Plan, Report, Request }

pub data Driver {
  seed: u64,
  plans: List<Plan>,
  has_limits: Bool,
  links: List<Link> = [],
  held: List<FunctionId> = [],
  calls: List<Text> = [],
  nesting: Size = 0,
  reports: Deque<Report> = Deque(),
}

pub Driver is Host {
  fn answer(edit runtime: Runtime<Driver>, call: HostCall) -> Value fails Error {
    number = runtime.host.calls.size
    runtime.host.calls.push("{call.function} {call.arguments.map(argument => "{argument}")}")
    errand = random_errand(
      runtime.host.seed, number, runtime.host.nesting, runtime.host.plans.size,
      runtime.host.has_limits,
    )
    for request in errand.requests {
      runtime.host.nesting += 1
      error = perform_and_report(edit runtime, request)
      runtime.host.nesting -= 1
      if error is some(passed_on) and errand.ending is :passes_on { fail passed_on }
    }

    if errand.ending is :refuses { fail call.refusal("{number}") }
    :int(number)
  }
}

pub fn perform_and_report(edit runtime: Runtime<Driver>, request: Request) -> Error? {
  var failure: Error? = none
  answer = perform(edit runtime, request) catch error {
    failure = error
    describe(error)
  }

  cycle = if failure is some(:uninitialized(early)) { early } else { none }
  statuses =
    List.filled_by(runtime.host.plans.size, module => describe_status(runtime.status("{module}")))
  runtime.host.reports.push_back(Report { answer, cycle, statuses })
  failure
}

fn perform(edit runtime: Runtime<Driver>, request: Request) -> Text fails Error {
  match request {
    :add(module) if runtime.host.plans[module].is_host =>
      runtime.add_host_module("{module}", host_module())
    :add(module) => runtime.add_bytes("{module}", build(module, runtime.host.plans[module]))
    :initialize(module) => runtime.initialize("{module}")
    :work(module) => _ = runtime.call("{module}", "work", [:int(-1)])
    :get(module, name) => {
      content = runtime.get("{module}", name)
      if content is :function(id) { runtime.host.held.push(id) }
      return "value {content}"
    }
    :invoke(module, name) => return "returned {runtime.call("{module}", name)}"
    :link(module, name) => {
      link = runtime.link("{module}", name)
      runtime.host.links.push(link)
    }
    :store(module, name, number) => runtime.store("{module}", name, :int(number))
    :limit(steps) => runtime.set_step_limit(steps)
    :read(at) => if runtime.host.links.get(at) is some(link) { return "read {runtime.read(link)}" }
    :call_held(at) => if runtime.host.held.get(at) is some(id) {
      return "called {runtime.call_function(id)}"
    }
  }

  "done"
}

// In the model's words, which don't tell a waiting module from a running one.
fn describe_status(status: Status?) -> Text {
  match status {
    some(:waiting | :running) => "unfinished"
    some(:failed(error)) => describe(error.value)
    else => shown_status(status)
  }
}

fn describe(error: Error) -> Text {
  match error {
    :fault(at) if at.fault is :thrown(_) => "thrown {at.function}"
    :fault(at) if at.fault is :not_a_function(callee) => "uncallable {callee} in {at.function}"
    :fault(at) if at.fault is :refused(why) => "refused {why} in {at.function}"
    :fault(at) if at.fault is :step_limit_reached => "stopped {at.function}"
    :not_a_host_variable(target) => "unstorable {target}"
    :ambiguous(clash) => "ambiguous {clash.wanted} {clash.sources.map(each => "{each}").sorted()}"
    :missing_export(wanted) => "missing {wanted}"
    :unset(variable) => "unset {variable}"
    :uninitialized(early) => "uninitialized {early.variable}"
    :duplicate_module(name) => "duplicate {name}"
    :missing_module(missing) => "absent {missing.name} for {missing.importer else "the host"}"
    :malformed(bad) => "malformed {bad.module}{bad.function.map(name => ".{name}") else ""}"
    else => "unexpected: {error}"
  }
}

// Returns the work that an event reports, if it was done on one of the numbered modules.
pub fn work_of(event: Event) -> Text? {
  (module, work) = match event {
    :opened(name) => (name, "open {name}")
    :decoded(call) => (call.function.module, "decode {call.function}")
    :linked(link) => (link.target.module, "link {link.use.imported} in {link.use.function}")
    else => return none
  }

  if module.to_int() is none { none } else { work }
}

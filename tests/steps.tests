// The limit on a request's steps.

import lazylink { FaultAt, Instruction, ModuleBuilder, Runtime, StepCount, Timing }
import ./helpers/modules { barrel, calling }
import ./helpers/outcomes {
  call_app, outcome, outcome_of_initializing, status_of, stopped_in, trace_of,
}
import ./helpers/sys { Sys, attempt, host_log, hosted, scripted }

fn define(edit built: ModuleBuilder, name: Str, code: [Instruction], arity: u8 = 0) {
  built.export_as(name, built.function(name, arity, code))
}

// count(n) takes n - 1 steps, and is function 0.
fn application(timing: Timing = :eager) -> ModuleBuilder {
  var app = ModuleBuilder(timing)
  seen = app.variable("seen")
  app.export_as("seen", seen)
  define(
    edit app,
    "count",
    [
      :int(1, 0),
      :int(2, 1),
      :add(1, 1, 2),
      :store(seen, 1),
      :less(3, 1, 0),
      :jump_if(3, 2),
      :ret(1),
    ],
    arity: 1,
  )

  define(edit app, "deep", [:load(0, :function(1)), :call(0, 0, 0), :ret(0)])
  define(edit app, "spin", [:jump(0)])
  define(edit app, "skip", [:int(0, 5), :jump(3), :nil(0), :ret(0)])
  define(edit app, "bad", [:call(0, 0, 0), :ret(0)])
  define(edit app, "pair", [
    :load(0, app.import_name("lib", "one")),
    :call(1, 0, 0),
    :call(2, 0, 0),
    :add(0, 1, 2),
    :ret(0),
  ])

  chatter = calling(edit app, "sys", "log", ["hello"]) + [:jump(0)]
  define(edit app, "chatter", chatter)
  app
}

// Its setup calls count(n), and so takes n steps.
fn counting_to(n: Int, timing: Timing = :eager) -> ModuleBuilder {
  var app = application(timing)
  app.set_setup([:load(0, :function(0)), :int(1, n), :call(0, 0, 1), :ret(0)])
  app
}

fn limited(limit: StepCount?, app: ModuleBuilder = application()) -> Runtime<Sys> {
  var lib = ModuleBuilder()
  define(edit lib, "one", [:int(0, 1), :ret(0)])
  var runtime = hosted([("app", app), ("lib", lib)])
  runtime.set_step_limit(limit)
  runtime
}

test "an endless loop is stopped each time, and the runtime stays usable" {
  var runtime = limited(1000)
  expect call_app(edit runtime, "spin") == "in app.spin: the step limit was reached"
  expect runtime.call("app", "spin") fails :fault(FaultAt { fault: :step_limit_reached, .. })
  expect call_app(edit runtime, "spin") == stopped_in("app.spin")
  expect status_of(runtime, "app") == "ready" and call_app(edit runtime, "count", 3) == "3"
}

test "each request has the whole limit, and what a stopped one stored stays stored" {
  var runtime = limited(10)
  for _ in 0..3 { expect call_app(edit runtime, "count", 11) == "11" }
  expect call_app(edit runtime, "count", 5) == "5"
  expect call_app(edit runtime, "count", 12) == stopped_in("app.count")
  expect runtime.get("app", "seen") == :int(11)
}

test "a limit can be 0, and can be removed" {
  var runtime = limited(0)
  expect call_app(edit runtime, "count", 1) == "1" and call_app(edit runtime, "skip") == "5"
  expect call_app(edit runtime, "count", 2) == stopped_in("app.count")
  runtime.set_step_limit(none)
  expect call_app(edit runtime, "count", 100_000) == "100000"
}

test "decoding and linking take no steps, and a call that isn't made decodes nothing" {
  limit = each(0..=2)
  var runtime = limited(limit)
  expect call_app(edit runtime, "pair") == if limit == 2 { "2" } else { stopped_in("app.pair") }
  expect trace_of(edit runtime).any(line => line.starts_with("decode lib.one")) == (limit > 0)
}

test "a call of a host function is a step, and one that would go over doesn't reach the host" {
  var runtime = limited(5)
  expect call_app(edit runtime, "chatter") == stopped_in("app.chatter")
    and host_log(runtime).size == 3
  runtime.set_step_limit(4)
  expect call_app(edit runtime, "chatter") == stopped_in("app.chatter")
    and host_log(runtime).size == 5
}

test "a call shares its steps with the setups that it needs" {
  var runtime = limited(10, counting_to(7))
  expect call_app(edit runtime, "count", 5) == stopped_in("app.count")
  expect status_of(runtime, "app") == "ready" and runtime.get("app", "seen") == :int(4)
  expect call_app(edit runtime, "count", 5) == "5"
}

test "the limit's error comes before any other that the step would have given" {
  var runtime = limited(0)
  expect call_app(edit runtime, "bad") == stopped_in("app.bad")
  runtime.set_step_limit(1)
  expect call_app(edit runtime, "bad") == "in app.bad: nil isn't a function"
}

test "a recursion is stopped by the limit, or with none, by its registers" {
  var runtime = limited(50)
  expect call_app(edit runtime, "deep") == stopped_in("app.deep")
  runtime.set_step_limit(none)
  expect call_app(edit runtime, "deep")
    == "in app.deep: the calls need more registers than max_registers allows"
}

test "the host's own call of any function is no step, and begins a request" {
  var runtime = limited(0)
  expect runtime.call("sys", "last") == :nil
  :function(function) = runtime.get("app", "count") else panic("it's a function")
  runtime.set_step_limit(2)
  for _ in 0..2 {
    expect runtime.call_function(function, [:int(3)]) == :int(3)
    expect outcome(() => runtime.call_function(function, [:int(4)])) == stopped_in("app.count")
  }
}

test "a limit can be the largest integer" {
  var runtime = limited(Int.max_value())
  expect call_app(edit runtime, "count", 100) == "100"
}

// Setups.

test "a setup that reaches the limit fails for good, with its importers" {
  var runtime = limited(6, counting_to(7))
  runtime.add("user", barrel(["app"]))
  expect outcome_of_initializing(edit runtime, "user") == stopped_in("app.count")
  runtime.set_step_limit(none)
  for module in ["app", "user"] {
    expect outcome_of_initializing(edit runtime, module) == stopped_in("app.count")
  }

  expect trace_of(edit runtime).count(line => line == "start app") == 1
  expect runtime.call("lib", "one") == :int(1)
}

type Request = initialize | get | link | call

test "each kind of request has one allowance, however many setups it needs" {
  (request, limit) = (each(Request.all), each(6, 7))

  // A late module behind a forward is set up in a run of its own, but `initialize` passes it over.
  var runtime = limited(limit, counting_to(4, if request is :initialize { :eager } else { :late }))
  runtime.add("first", counting_to(3))
  var outer = ModuleBuilder()
  outer.import_module("first")
  outer.forward_all("app")
  runtime.add("outer", outer)
  answer = outcome(() => {
    match request {
      :initialize => runtime.initialize("outer")
      :get => _ = runtime.get("outer", "seen")
      :link => _ = runtime.link("outer", "seen")
      :call => _ = runtime.call("outer", "skip")
    }

    :nil
  })

  expect answer == if limit == 7 { "nil" } else { stopped_in("app.count") }
  expect status_of(runtime, "first") == "ready"
}

// Requests that a host function makes.

test "an inner request doesn't renew the steps of the loop that it was made for" {
  var app = application()
  name = each("skip", "spin", "absent")
  looping = calling(edit app, "sys", "attempt", ["app", name]) + [:jump(0)]
  define(edit app, "f", looping)
  var runtime = limited(5, app)
  expect call_app(edit runtime, "f") == stopped_in("app.f") and host_log(runtime).size == 3
}

test "an inner request has the whole limit, even if the outer one has no step left" {
  n = each(2, 3)
  var app = application()
  define(edit app, "f", [
    :load(0, app.import_name("sys", "apply")),
    :load(1, :function(0)),
    :int(2, n),
    :call(0, 0, 2),
    :ret(0),
  ])

  var runtime = limited(1, app)
  expect call_app(edit runtime, "f") == if n == 2 { "2" } else { stopped_in("app.count") }
}

test "a plugin's endless loop doesn't fail the setup that loaded it" {
  var runtime = limited(2, scripted([:call("load", "plugin"), :call("log", "done")]))
  var plugin = ModuleBuilder()
  plugin.set_setup([:jump(0)])
  runtime.host.plugins["plugin"] = plugin
  runtime.initialize("app")
  expect host_log(runtime) == ["done"]
    and status_of(runtime, "plugin") == stopped_in("plugin.<setup>")
}

test "a recursion through the host is stopped by the limit on host calls" {
  var app = ModuleBuilder()
  again = calling(edit app, "sys", "attempt", ["app", "f"]) + [:jump(0)]
  define(edit app, "f", again)
  var runtime = limited(2, app)
  expect call_app(edit runtime, "f") == stopped_in("app.f")
  expect host_log(runtime)
    == ["in sys.attempt: too many host calls are in progress"]
      + List.filled(199, stopped_in("app.f"))

  // The steps of requests that are still under way count, so here the 101st starts with none.
  runtime = limited(1, app)
  expect call_app(edit runtime, "f") == stopped_in("app.f")
  expect host_log(runtime) == List.filled(101, stopped_in("app.f"))
}

test "a host that passes errors on ends an endless loop and recursion through it at once" {
  var app = ModuleBuilder()
  apply = app.import_name("sys", "apply")
  define(
    edit app,
    "f",
    [:load(0, apply), :load(1, :function(0)), :call(0, 0, 2), :jump(0)],
    arity: 1,
  )
  var runtime = limited(1_000_000, app)
  expect outcome(() => runtime.call("app", "f", [:nil]))
    == "in sys.apply: too many host calls are in progress"
  expect runtime.host.calls.size == 200
}

test "a limit that a host function sets is only for later requests" {
  var runtime =
    limited(none, scripted([:call("limit", "1"), attempt("other", "pair"), :call("log", "done")]))
  runtime.add("other", application())
  runtime.initialize("app")
  expect host_log(runtime) == [stopped_in("other.pair"), "done"]
  expect outcome(() => runtime.call("other", "pair")) == stopped_in("other.pair")
}

test "so is its removal, even for the call that a setup was needed for" {
  var app = application()
  setup = calling(edit app, "sys", "limit", ["none"]) + [:ret(0)]
  app.set_setup(setup)
  var runtime = limited(3, app)
  expect call_app(edit runtime, "count", 4) == stopped_in("app.count")
  expect call_app(edit runtime, "count", 4000) == "4000"
}

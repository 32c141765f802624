// The limit on what the requests inside a limited one take together.

import lazylink {
  Error, Host, HostCall, HostModule, Instruction, ModuleBuilder, Runtime, StepCount, Value,
}
import random { Rng }
import ./helpers/outcomes { call_app, outcome, stopped_in }
import ./plain/runtime as plain

// `limits` has the limit that it sets at each of its next calls.
data Caller { limits: Deque<StepCount?> = Deque() }

Caller is Host {
  fn answer(edit runtime: Runtime<Caller>, call: HostCall) -> Value fails Error {
    if runtime.host.limits.pop_front() is some(limit) { runtime.set_step_limit(limit) }
    match (call.function.name[..], call.arguments.first()) {
      ("try", some(:function(function))) => {
        _ = runtime.call_function(function) catch _ {}
        :nil
      }
      ("apply", some(:function(function))) => runtime.call_function(function, call.arguments[1..])
      ("many", some(:int(count))) => {
        var successes = 0
        for _ in 0..count {
          _ = runtime.call("app", "ten") catch _ { continue }
          successes += 1
        }

        :int(successes)
      }
      ("load", some(:int(count))) => {
        for number in 0..count {
          runtime.initialize("plugin{number}") catch _ {}
        }

        :nil
      }
      ("lower", none) => {
        runtime.set_step_limit(10)
        runtime.call("app", "ask", [:int(150)])
      }
      ("retry", some(:int(count))) => {
        outcomes = List.filled_by(count, _ => call_app(edit runtime, "bad"))
        Value.of_text(outcomes.join("\n"))
      }
      else => panic("the scripts make no other call")
    }
  }
}

// Takes `count` steps, and leaves register 0 alone. `start` is its position in the function.
fn burning(count: Int, start: Size) -> List<Instruction> {
  [:int(1, -1), :int(2, 1), :int(3, count), :add(1, 1, 2), :less(4, 1, 3), :jump_if(4, start + 3)]
}

fn application() -> ModuleBuilder {
  var app = ModuleBuilder()
  (attempt, apply) = (app.import_name("sys", "try"), app.import_name("sys", "apply"))
  many = app.import_name("sys", "many")
  (again, twice, down) = (app.declare("again"), app.declare("twice"), app.declare("down"))
  app.define(again, 0, [:load(0, attempt), :load(1, again), :call(0, 0, 1), :jump(0)])
  app.define(twice, 0, [
    :load(1, attempt),
    :load(2, twice),
    :call(3, 1, 1),
    :call(3, 1, 1),
    :ret(0),
  ])
  app.define(down, 1, [
    :int(1, 0),
    :less(1, 1, 0),
    :jump_unless(1, 9),
    :load(1, apply),
    :load(2, down),
    :int(3, 1),
    :subtract(3, 0, 3),
    :call(4, 1, 2),
    :call(4, 1, 2),
    :ret(5),
  ])

  for (name, function) in [("again", again), ("twice", twice), ("down", down)] {
    app.export_as(name, function)
  }

  app.export_as("ten", app.function("ten", 0, burning(10, start: 0) + [:ret(0)]))
  go = app.declare("go")
  asking: List<Instruction> = [:load(1, many), :move(2, 0), :call(0, 1, 1)]
  app.define(go, 1, asking + burning(9, start: 3) + [:ret(0)])
  app.export_as("go", go)
  app.export_as("ask", app.function("ask", 1, asking + [:ret(0)]))
  app.export_as("bad", app.function("bad", 0, [:call(0, 0, 0), :ret(0)]))

  // through(n) has the host call go(n). both(n) calls sys.many(n) twice, and gives the second
  // answer.
  through: List<Instruction> = [:load(1, apply), :load(2, go), :move(3, 0), :call(0, 1, 2), :ret(0)]
  app.export_as("through", app.function("through", 1, through))
  app.export_as("both", app.function("both", 1, asking + [:call(0, 1, 1), :ret(0)]))
  app
}

fn with_caller(limit: StepCount?) -> Runtime<Caller> {
  var sys = HostModule(), runtime = Runtime(host: Caller {})
  for name in ["try", "many", "load", "retry"] { sys.function(name, 1) }
  sys.function("lower", 0)
  sys.function("apply", 2)
  runtime.add_host_module("sys", sys)
  runtime.add("app", application())
  runtime.set_step_limit(limit)
  runtime
}

test "a handler that loops on raising its own event is stopped, though the host ignores its errors" {
  var runtime = with_caller(limit: each(3, 1000))
  expect call_app(edit runtime, "again") == stopped_in("app.again")
}

test "one that raises it twice has the steps to return" {
  var runtime = with_caller(limit: 1000)
  expect call_app(edit runtime, "twice") == "nil"
}

test "a recursion that branches through the host is stopped" {
  var runtime = with_caller(limit: 2)
  expect call_app(edit runtime, "down", 6) == "nil"
  for depth in [7, 100] {
    expect call_app(edit runtime, "down", depth) == stopped_in("app.down")
  }
}

test "inner requests share 100 times the limit, and the outer one keeps its own steps" {
  var runtime = with_caller(limit: 10)
  for count in [100, 150, 150] { expect call_app(edit runtime, "go", count) == "100" }
}

test "the requests inside an unlimited one share nothing" {
  var runtime = with_caller(limit: none)
  runtime.host.limits.push_back(10)
  expect call_app(edit runtime, "go", 150) == "150"
}

test "an inner request that's under way keeps its steps" {
  var runtime = with_caller(limit: 10)
  expect call_app(edit runtime, "through", 150) == "100"
}

test "the outermost limit sets what's shared, whatever the inner ones are" {
  var runtime = with_caller(limit: 20)
  runtime.host.limits.push_back(each(10, 1_000_000))
  expect call_app(edit runtime, "go", 250) == "200"
}

test "an inner request whose limit was lowered doesn't bound those inside it" {
  (limit, successes) = each((1000, 150), (10, 100), (9, 90))
  var runtime = with_caller(limit: limit)
  expect runtime.call("sys", "lower") == :int(successes)
}

test "a call of something that isn't a function uses none of what's shared" {
  var runtime = with_caller(limit: 1)
  expect "{runtime.call("sys", "retry", [:int(150)])}"
    == List.filled(150, "in app.bad: nil isn't a function").join("\n")
}

test "the outermost limited request can be inside an unlimited one" {
  var runtime = with_caller(limit: none)
  runtime.host.limits.push_back(10)
  expect call_app(edit runtime, "through", 150) == "100"
}

test "an unlimited inner request is never stopped, but its steps count" {
  var runtime = with_caller(limit: 10)
  runtime.host.limits.push_back(none)
  expect call_app(edit runtime, "go", 150) == "150"

  runtime.set_step_limit(10)
  for limit in [none, some(10)] { runtime.host.limits.push_back(limit) }
  expect call_app(edit runtime, "both", 70) == "30"
}

test "a limit of 0 leaves nothing to share, and the largest leaves plenty" {
  var runtime = with_caller(limit: 0)
  runtime.host.limits.push_back(10)
  expect runtime.call("sys", "many", [:int(3)]) == :int(0)
  runtime.set_step_limit(Int.max_value())
  expect call_app(edit runtime, "go", 150) == "150"
}

test "each endless plugin fails with its own error, and one that takes no step is still set up" {
  var runtime = with_caller(limit: 10), loader = ModuleBuilder()
  for number in 0..=150 {
    var plugin = ModuleBuilder()
    plugin.set_setup([if number < 150 { :jump(0) } else { :ret(0) }])
    runtime.add("plugin{number}", plugin)
  }

  load = loader.import_name("sys", "load")
  loader.set_setup([:load(0, load), :int(1, 151), :call(0, 0, 1), :ret(0)])
  runtime.add("loader", loader)
  runtime.initialize("loader")
  for number in 0..150 {
    expect runtime.status("plugin{number}") is some(:failed(error))
      and "{error.value}" == stopped_in("plugin{number}.<setup>")
  }

  expect runtime.status("plugin150") is some(:ready) and runtime.status("loader") is some(:ready)
}

// Any script, with any host that keeps a limit set.

const handler_count = 3

data Habits { seed: u64, largest_limit: Size, changes_limit: Bool, is_strict: Bool }

// Calls back a few times, perhaps under a new limit, and ignores errors or passes them on.
fn relay(habits: Habits, number: Size, request: fn(Size, Str) -> Value fails Error) -> Value
    fails Error {
  var rng = random.new(habits.seed *% 1_000_003 +% u64(number))
  for _ in 0..1 + rng.below(3) {
    largest = habits.largest_limit
    limit = if habits.changes_limit { rng.below(largest + 1) } else { largest }
    _ = request(limit, "handler{rng.below(handler_count)}") catch error {
      if habits.is_strict { fail error }
    }
  }

  :nil
}

data Relay { habits: Habits, calls: Size = 0, earlier_calls: Size = 0 }

Relay is Host {
  fn answer(edit runtime: Runtime<Relay>, _call: HostCall) -> Value fails Error {
    runtime.host.calls += 1
    Relay { habits, calls, earlier_calls } = runtime.host

    // Each of these calls is a step. The 301 are the outermost request's own, the 100 that the
    // inner ones share, and those of the 200 that can be under way when that's used up.
    expect calls - earlier_calls <= 301 * habits.largest_limit
    relay(habits, calls, (limit, handler) => {
      runtime.set_step_limit(limit)
      runtime.call("app", handler)
    })
  }
}

fn relay_plainly(edit runtime: plain.Runtime, _call: HostCall, habits: Habits) -> Value
    fails Error {
  runtime.notes.push("raise")
  calls = runtime.notes.size
  relay(habits, calls, (limit, handler) => {
    runtime.step_limit = limit
    runtime.call("app", handler)
  })
}

// Calls the host or another handler a few times, and then returns, throws or starts again.
fn random_handler(edit rng: Rng, edit app: ModuleBuilder) -> List<Instruction> {
  var code = List<Instruction>()
  for _ in 0..rng.below(4) {
    callee = if rng.below(5) > 0 {
      app.import_name("sys", "raise")
    } else {
      :function(rng.below(handler_count))
    }

    code.extend([:load(0, callee), :call(0, 0, 0)])
  }

  code + [[Instruction.ret(0), :ret(0), :throw(0), :jump(0)][rng.below(4)]]
}

test "requests take at most 301 times their largest limit, and stop where the plain runtime's do" {
  set_time_limit(120s)
  seed = u64(each(0..300))
  var rng = random.new(seed), app = ModuleBuilder(), sys = HostModule()
  for number in 0..handler_count {
    code = random_handler(edit rng, edit app)
    app.export_as("handler{number}", app.function("handler{number}", 0, code))
  }

  (largest_limit, changes_limit, is_strict) = (rng.below(12), rng.below(2) == 0, rng.below(3) == 0)
  habits = Habits { seed, largest_limit, changes_limit, is_strict }
  var runtime = Runtime(host: Relay { habits })
  sys.function("raise", 0)
  runtime.add_host_module("sys", sys)
  runtime.add("app", app)

  var expected = plain.Runtime(host: relay_plainly(_, _, habits))
  expected.add_host_module("sys", [], [("raise", 0)])
  expected.add("app", app)
  for number in 0..handler_count {
    runtime.host.earlier_calls = runtime.host.calls
    runtime.set_step_limit(largest_limit)
    expected.step_limit = largest_limit
    handler = "handler{number}"
    expect outcome(() => runtime.call("app", handler))
      == outcome(() => expected.call("app", handler))
    expect runtime.host.calls == expected.notes.size
  }
}

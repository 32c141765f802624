// Times the start and first work of a large application, with a fresh runtime for each round.
//
// Usage: application [ROUNDS [MODULES [CALLS]]]
// MODULES is at least 10. With 0 rounds, it prints every answer and event of one round instead, to
// compare two builds.

import lazylink { Event, Runtime, Value }
import ./program { Program }

data Times {
  adding: Duration = 0s,
  starting: Duration = 0s,
  calling: Duration = 0s,
  tracing: Duration = 0s,
  total: Duration = 0s,
}

data Totals { answers: Int = 0, events: Int = 0, decoded: Int = 0, linked: Int = 0 }

fn main() {
  numbers = Env.args().map(argument => argument.to_int() else panic("each argument is a number"))
  rounds = numbers.get(0) else 10
  application = program.generate(numbers.get(1) else 20_000, numbers.get(2) else 100_000)
  var all = List<Times>(), totals = Totals {}
  for _ in 0..max(rounds, 1) {
    var times = Times {}
    start = Clock.monotonic()
    totals = run_round(application, edit times, is_printing: rounds == 0)
    all.push(Times { ..times, total: Clock.monotonic() - start })
  }

  megabytes = application.sources.sum(source => source.bytes.size) / 1_000_000
  Console.print(
    "{application.sources.size} modules, {megabytes} MB, {application.function_count} functions"
  )
  Console.print("{totals}")
  all.sort_by(times => times.total)
  Log.line("The best round:   {all[0]}")
  Log.line("The median round: {all[all.size / 2]}")
}

fn run_round(application: Program, edit times: Times, is_printing: Bool) -> Totals {
  var runtime = Runtime(), totals = Totals {}, since = Clock.monotonic()
  for source in application.sources { runtime.add_bytes(source.name, source.bytes) }
  times.adding = lap(edit since)
  _ = runtime.call("app", "main")
  times.starting = lap(edit since)

  for number, call in application.calls {
    arguments: [Value; 2] = [:int(number % 1000), :int(7)]
    answer = runtime.call(call.module, call.name, arguments[..call.arity])
    if is_printing { Console.print("{answer}") }
    if answer is :int(amount) { totals.answers += amount }
    if number % 1000 == 999 {
      times.calling += lap(edit since)
      totals.count(runtime.take_trace(), is_printing)
      times.tracing += lap(edit since)
    }
  }

  totals
}

fn lap(edit since: MonotonicTime) -> Duration {
  now = Clock.monotonic()
  now - replace(edit since, now)
}

fn Totals.count(edit self, events: [Event], is_printing: Bool) {
  @events += events.size
  for event in events {
    if is_printing { Console.print("{event}") }
    if event is :decoded(_) { @decoded += 1 }
    if event is :linked(_) { @linked += 1 }
  }
}

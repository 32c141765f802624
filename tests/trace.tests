// What the host is told, which also shows what work was put off.

import lazylink { Runtime }
import ./helpers { counter, error_of, logging, reader, runtime_of, throwing, thrown_by }

fn lines_of(edit runtime: Runtime) -> List<Text> { runtime.take_trace().map(event => "{event}") }

test "each piece of work is done by its first use, and never again" {
  var runtime = runtime_of([("app", reader("late", "count")), ("late", counter("late", [], :late))])
  expect lines_of(edit runtime) == []

  runtime.initialize("app")
  expect lines_of(edit runtime) == [
    "need app: the host asked for it",
    "open app",
    "skip late: app imports it, but it's late",
    "start app",
    "finish app",
  ]

  _ = runtime.call("app", "read")
  expect lines_of(edit runtime) == [
    "decode app.read: the host called it",
    "need late: app.read used late.count",
    "open late",
    "need log: late imports it",
    "open log",
    "start log",
    "finish log",
    "start late",
    "link log.note to log.note: late.<setup> used it",
    "decode log.note: late.<setup> called it",
    "finish late",
    "link late.count to late.n: app.read used it",
  ]

  _ = runtime.call("app", "read")
  expect lines_of(edit runtime) == []
}

test "the trace shows where a cycle was cut, and everyone that a failure reached" {
  var runtime = runtime_of([("a", throwing("a", ["b"])), ("b", logging("b", ["a"]))])
  expect error_of(() => runtime.initialize("a")) == thrown_by("a")
  expect lines_of(edit runtime).filter(line => not line.contains("log")) == [
    "need a: the host asked for it",
    "open a",
    "need b: a imports it",
    "open b",
    "skip a: b imports it in a cycle",
    "start b",
    "finish b",
    "start a",
    "fail a: in a.<setup>: threw oops",
    "fail b: in a.<setup>: threw oops",
  ]

  expect error_of(() => runtime.initialize("b")) == thrown_by("a")
  expect lines_of(edit runtime) == []
}

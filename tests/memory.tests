// Programs that need little memory, and would take gigabytes if the runtime kept what it needn't.

import lazylink { Instruction, ModuleBuilder, Runtime, Value }
import tasks

fn within_megabytes<T: Copy + Owned, E: Copy + Owned>(
  megabytes: Size,
  work: fn() -> T fails E,
) -> T {
  tasks.isolated(limits: tasks.Limits { memory: megabytes << 20 }, work)
}

// Texts.

fn call_once(code: [Instruction], argument: Int) -> Value {
  var app = ModuleBuilder(), runtime = Runtime()
  app.export_as("f", app.function("f", 1, code))
  runtime.add("app", app)
  runtime.call("app", "f", [:int(argument)])
}

test "a recursion that joins a line to each answer only needs memory for the last" {
  set_time_limit(120s)
  line = "x".repeat(50)
  report: List<Instruction> = [
    :int(1, 0),
    :equal(1, 0, 1),
    :jump_unless(1, 5),
    :text(0, ""),
    :ret(0),
    :load(1, :function(0)),
    :int(2, 1),
    :subtract(2, 0, 2),
    :call(0, 1, 1),
    :text(1, line),
    :join(0, 0, 1),
    :ret(0),
  ]

  expect within_megabytes(20, () => "{call_once(report, 20_000)}") == line.repeat(20_000)
}

// Adding modules, and calling their functions.

import lazylink { FaultAt, Malformed, Member, MissingModule, ModuleBuilder, Runtime }

fn math() -> ModuleBuilder {
  var built = ModuleBuilder()
  factorial = built.declare("factorial")
  built.define(factorial, 1, [
    :int(1, 1),
    :less(2, 1, 0),
    :jump_if(2, 4),
    :ret(1),
    :load(2, factorial),
    :subtract(3, 0, 1),
    :call(1, 2, 1),
    :multiply(0, 0, 1),
    :ret(0),
  ])

  built.export_as("factorial", factorial)
  built.export_as("apply", built.function("apply", 2, [:call(0, 0, 1), :ret(0)]))
  built.export_as("broken", built.function("broken", 0, [:jump(9)]))
  memory = built.variable("memory")
  built.export_as("memory", memory)
  built.export_as("remember", built.function("remember", 1, [:store(memory, 0), :ret(0)]))
  built
}

fn with_math(max_registers: Size = 1000) -> Runtime {
  var runtime = Runtime(max_registers)
  runtime.add("math", math())
  runtime
}

test "a module runs the same from calls or from bytes" {
  var runtime = with_math()
  runtime.add_bytes("saved", math().to_bytes())
  expect runtime.call(each("math", "saved"), "factorial", [:int(10)]) == :int(3_628_800)
}

test "a function is a value that the host and variables can hold" {
  var runtime = with_math()
  factorial = runtime.get("math", "factorial")
  expect runtime.call("math", "apply", [factorial, :int(4)]) == :int(24)
  _ = runtime.call("math", "remember", [factorial])
  expect runtime.call("math", "memory", [:int(3)]) == :int(6)
  :function(id) = factorial else panic("factorial is a function")
  expect runtime.call_function(id, [:int(5)]) == :int(120)
}

test "a damaged function harms nothing until it's called" {
  var runtime = with_math()
  expect runtime.get("math", "broken") is :function(_)
  expect runtime.call("math", "broken") fails :malformed(Malformed {
    module: "math",
    function: "broken",
    defect: :jump_out_of_range,
  })

  expect runtime.call("math", "factorial", [:int(3)]) == :int(6)
}

test "a header is checked when it's added, and tables when they're first needed" {
  var runtime = Runtime()
  expect runtime.add_bytes("cut", [1, 2]) fails :malformed(Malformed { defect: :not_a_module, .. })
  runtime.add_bytes("cut", math().to_bytes()[..20])
  expect runtime.get("cut", "memory") fails :malformed(Malformed {
    module: "cut",
    function: none,
    defect: :truncated,
  })
}

test "a fault names its function, and leaves the runtime usable" {
  var runtime = with_math(max_registers: 100)
  expect runtime.call("math", "factorial", [:int(21)]) fails :fault(FaultAt {
    function: Member { module: "math", name: "factorial" },
    fault: :overflow,
  })

  expect runtime.call("math", "factorial", [:int(26)]) fails :fault(FaultAt {
    fault: :stack_full,
    ..,
  })

  expect runtime.call("math", "factorial") fails :fault(FaultAt {
    fault: :wrong_argument_count(_),
    ..,
  })

  expect runtime.call("math", "factorial", [:int(20)]) == :int(2_432_902_008_176_640_000)
}

test "a wrong name is an error" {
  var runtime = with_math()
  expect runtime.add("math", ModuleBuilder()) fails :duplicate_module("math")
  expect runtime.get("maths", "x") fails :missing_module(MissingModule {
    name: "maths",
    importer: none,
  })

  expect runtime.get("math", "x") fails :missing_export(Member { module: "math", name: "x" })
}

test "a variable can't be read until it's set, or called unless it holds a function" {
  var runtime = with_math()
  expect runtime.get("math", "memory") fails :unset(Member { module: "math", name: "memory" })
  _ = runtime.call("math", "remember", [:nil])
  expect runtime.get("math", "memory") == :nil
  expect runtime.call("math", "memory") fails :fault(FaultAt { fault: :not_a_function(:nil), .. })
}

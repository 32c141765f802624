// Links and functions that are given to the wrong runtime.

import lazylink { FaultAt, ModuleBuilder, Runtime }
import ./helpers/logged { counter, runtime_of }
import ./helpers/outcomes { error_of }

// Two of these number their slots and functions alike, so only their origins tell them apart.
fn twin() -> Runtime {
  var tools = ModuleBuilder()
  kept = tools.variable("kept")
  tools.export_as("kept", kept)
  tools.export_as("keep", tools.function("keep", 2, [:store(kept, 1), :ret(1)]))
  tools.export_as("throw", tools.function("throw", 1, [:throw(0)]))
  var runtime = runtime_of([("counter", counter("counter")), ("tools", tools)])
  for module in ["counter", "tools"] { runtime.initialize(module) }
  runtime
}

test "a link is only read by the runtime that made it" {
  var mine = twin(), other = if each(true, false) { twin() } else { Runtime() }
  name = each("count", "bump")
  link = mine.link("counter", name)
  expect other.read(link) fails :foreign_link
  expect mine.read(link) == mine.get("counter", name)
}

test "a function is only called by the runtime that it came from" {
  var mine = twin(), other = twin(), empty = Runtime()
  :function(bump) = mine.get("counter", "bump") else panic("bump is a function")
  expect other.call_function(bump) fails :foreign_function
  expect empty.call_function(bump) fails :foreign_function
  expect other.get("counter", "count") == :int(0) and mine.call_function(bump) == :int(1)
  expect other.get("counter", "bump") != :function(bump)
}

test "another runtime's function is refused as an argument, before anything runs" {
  var mine = twin(), other = twin()
  bump = mine.get("counter", "bump")
  arguments: List<lazylink.Value> = if each(true, false) { [bump, :nil] } else { [:nil, bump] }
  expect other.call("tools", "keep", arguments) fails :foreign_function
  expect other.get("tools", "kept") fails :unset(_)
}

test "a function is still the runtime's own when it comes back by a result, a variable or a fault" {
  var runtime = twin()
  bump = runtime.get("counter", "bump")
  expect runtime.call("tools", "keep", [:nil, bump]) == bump
    and runtime.get("tools", "kept") == bump
  expect error_of(() => runtime.call("tools", "throw", [bump]))
      is some(:fault(FaultAt { fault: :thrown(thrown), .. }))
    and thrown == bump
}

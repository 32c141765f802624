// A host whose module is `sys`, for the tests of host functions.

import lazylink {
  Error, Host, HostCall, HostModule, Instruction, Link, ModuleBuilder, Runtime, Timing, Value,
}
import ./modules { barrel, calling, constant }
import ./outcomes { outcome, status_of }

pub data Sys {
  calls: List<Text> = [],  // Each that has reached this code, as in "sys.log(4)".
  log: List<Value> = [],
  plugins: Map<Text, ModuleBuilder> = Map(),
  links: Map<Text, Link> = Map(),
}

pub Sys is Host {
  fn answer(edit runtime: Runtime<Sys>, call: HostCall) -> Value fails Error {
    texts = call.arguments.map(argument => "{argument}")
    runtime.host.calls.push("{call.function}({texts.join(", ")})")
    match call.function.name {
      "log" => {
        runtime.host.log.push(call.arguments[0])
        :nil
      }
      "last" => runtime.host.log.last() else :nil
      "fetch" => fail call.refusal("no such file")
      "load" => :bool(load(edit runtime, texts[0]))
      "want" => {
        link = runtime.link(texts[0], texts[1])
        runtime.host.links["{texts[0]}.{texts[1]}"] = link
        runtime.read(link)
      }
      "apply" => {
        :function(function) = call.arguments[0] else fail call.refusal("that isn't a function")
        runtime.call_function(function, call.arguments[1..])
      }
      "attempt" => {
        answer = Value.of_text(outcome(() => runtime.call(texts[0], texts[1])))
        runtime.host.log.push(answer)
        answer
      }
      "limit" => {
        runtime.set_step_limit(texts[0].to_int())
        :nil
      }
      "status" => {
        runtime.host.log.push(Value.of_text(status_of(runtime, texts[0])))
        :nil
      }
      else => call.arguments.last() else :nil
    }
  }
}

// A module that isn't in the table has been added already.
fn load(edit runtime: Runtime<Sys>, name: Str) -> Bool {
  {
    if runtime.host.plugins.swap_remove(name) is some(built) { runtime.add(name, built) }
    runtime.initialize(name)
  } catch _ {
    return false
  }

  true
}

// A runtime with these modules, `sys`, and `index`, which forwards all of `sys`.
pub fn hosted(modules: [(Str, ModuleBuilder)], max_registers: Size = 10_000) -> Runtime<Sys> {
  var sys = HostModule()
  sys.variable("level", :int(1))
  sys.function("last", 0)
  for name in ["log", "fetch", "load", "status", "limit"] { sys.function(name, 1) }
  for name in ["want", "apply", "attempt"] { sys.function(name, 2) }

  var runtime = Runtime(max_registers, host: Sys {})
  runtime.add_host_module("sys", sys)
  runtime.add("index", barrel(["sys"]))
  for (name, built) in modules { runtime.add(name, built) }
  runtime
}

// One action of `scripted`'s setup.
pub type Action = store_3 | call(Text, Text) | call_with_two(Text, Text, Text) | throw_2

// Exports `x`, and only imports the functions of `sys` that its setup calls.
pub fn scripted(actions: [Action], timing: Timing = :eager) -> ModuleBuilder {
  var built = constant("x", 0, timing), code = List<Instruction>()
  for action in actions {
    match action {
      :store_3 => code.extend([:int(0, 3), :store(:variable(0), 0)])
      :call(name, a) => code.extend(calling(edit built, "sys", name, [a]))
      :call_with_two(name, a, b) => code.extend(calling(edit built, "sys", name, [a, b]))
      :throw_2 => code.extend([:int(0, 2), :throw(0)])
    }
  }

  built.set_setup(code + [:ret(0)])
  built
}

pub fn want(module: Str, name: Str) -> Action { :call_with_two("want", module, name) }

// Calls the export, logs its result or its error, and carries on.
pub fn attempt(module: Str, name: Str) -> Action { :call_with_two("attempt", module, name) }

pub fn host_log(runtime: Runtime<Sys>) -> List<Text> { runtime.host.log.map(logged => "{logged}") }

// A host whose module is `sys`, for the tests of host functions.

import lazylink { Error, Host, HostCall, HostModule, Instruction, ModuleBuilder, Runtime, Value }
import ./helpers { barrel }

pub data Sys {
  calls: List<Text> = [],  // Each that has reached this code, as in "sys.log(4)".
  log: List<Value> = [],
}

pub Sys is Host {
  fn answer(edit self, call: HostCall) -> Value fails Error {
    @calls.push("{call.function}({call.arguments.map(argument => "{argument}").join(", ")})")
    match call.function.name {
      "log" => {
        @log.push(call.arguments[0])
        :nil
      }
      "last" => @log.last() else :nil
      "fetch" => fail call.refusal("no such file")
      else => call.arguments.last() else :nil
    }
  }
}

// A runtime with these modules, `sys`, and `index`, which forwards all of `sys`.
pub fn hosted(modules: [(Str, ModuleBuilder)], max_registers: Size = 10_000) -> Runtime<Sys> {
  var sys = HostModule()
  sys.variable("level", :int(1))
  sys.function("log", 1)
  sys.function("last", 0)
  sys.function("fetch", 1)

  var runtime = Runtime(max_registers, host: Sys {})
  runtime.add_host_module("sys", sys)
  runtime.add("index", barrel(["sys"]))
  for (name, built) in modules { runtime.add(name, built) }
  runtime
}

// Calls an import with some texts, and leaves the result in register 0.
pub fn calling(
  edit built: ModuleBuilder,
  source: Str,
  name: Str,
  texts: [Str] = [],
) -> List<Instruction> {
  var code: List<Instruction> = [:load(0, built.import_name(source, name))]
  for at, text in texts { code.push(:text(u8(at + 1), text)) }
  code + [:call(0, 0, u8(texts.size))]
}

// A module whose export `f` makes that call, and whose setup may too.
pub fn caller(source: Str, name: Str, texts: [Str] = [], in_setup: Bool = false) -> ModuleBuilder {
  var built = ModuleBuilder()
  code = calling(edit built, source, name, texts) + [:ret(0)]
  built.export_as("f", built.function("f", 0, code))
  if in_setup { built.set_setup(code) }
  built
}

pub fn trace_of(edit runtime: Runtime<Sys>) -> List<Text> {
  runtime.take_trace().map(event => "{event}")
}

// A failed module's status is its error.
pub fn status_of(runtime: Runtime<Sys>, module: Str) -> Text {
  match runtime.status(module) else return "absent" {
    :dormant => "dormant"
    :waiting => "waiting"
    :running => "running"
    :ready => "ready"
    :failed(error) => "{error.value}"
  }
}

// The result or the error, as it prints.
pub fn outcome(attempt: fn() -> Value fails Error) -> Text {
  ("{attempt()}") catch error { "{error}" }
}

pub fn outcome_of_initializing(edit runtime: Runtime<Sys>, module: Str) -> Text {
  runtime.initialize(module) catch error { return "{error}" }
  "done"
}

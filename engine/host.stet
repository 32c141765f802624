// What the host says about a module of its own, and what it's told when a function of it is called.

import ../format/builder { ModuleBuilder }
import ./errors { Error, FaultAt, Member }
import ./value { Value }

pub type HostModule { variables: List<(Text, Value)> = [], functions: List<(Text, u8)> = [] }

pub fn HostModule.new() -> HostModule { HostModule {} }

// Exports a variable, which only the host can store into.
pub fn HostModule.variable(edit self, name: Str, first_value: Value) {
  @variables.push((name, first_value))
}

// Exports a function, whose calls go to the runtime's Host.
pub fn HostModule.function(edit self, name: Str, arity: u8) { @functions.push((name, arity)) }

// These are in the order of the module's variables.
pub fn first_values(module: HostModule) -> List<Value> { module.variables.map(entry => entry.1) }

// The runtime holds it as an ordinary module, so that its names are found like any others, and its
// calls are checked, counted and listed in cycles like any others. Each function just returns a
// variable that never has a value. So the machine stops there, until it's given the host's answer.
pub fn to_bytes(module: HostModule) -> List<u8> {
  var built = ModuleBuilder()
  for (name, _) in module.variables { built.export_as(name, built.variable(name)) }
  answer = built.variable("<answer>")
  for (name, arity) in module.functions {
    built.export_as(name, built.function(name, arity, [:load(0, answer), :ret(0)]))
  }

  built.to_bytes()
}

// `function` has the names that the host gave it, however the caller came by it. There are as many
// arguments as it was declared with.
pub data HostCall { function: Member, arguments: List<Value> }

// The error to fail with, to refuse the call.
pub fn HostCall.refusal(self, why: Str) -> Error {
  :fault(FaultAt { function: @function, fault: :refused(why) })
}

// What the host says about a module of its own.

import ../format/builder { ModuleBuilder }
import ./value { Value }

pub type HostModule { variables: List<(Text, Value)> = [] }

pub fn HostModule.new() -> HostModule { HostModule {} }

// Exports a variable, which only the host can store into.
pub fn HostModule.variable(edit self, name: Str, first_value: Value) {
  @variables.push((name, first_value))
}

// These are in the order of the module's variables.
pub fn first_values(module: HostModule) -> List<Value> { module.variables.map(entry => entry.1) }

// The runtime holds it as an ordinary module, so that its names are found like any others.
pub fn to_bytes(module: HostModule) -> List<u8> {
  var built = ModuleBuilder()
  for (name, _) in module.variables { built.export_as(name, built.variable(name)) }
  built.to_bytes()
}

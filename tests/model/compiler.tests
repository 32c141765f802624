// Turns a plan into a module for the runtime.

import lazylink { HostModule, Instruction, ModuleBuilder }
import ../helpers/logged { set_logged_setup }
import ./plans { Plan, Step, callback_variable, host_names }

// Half of the modules forward these too, so that their searches soon earn an index.
pub const empty_modules: List<Text> = List.filled_by(9, number => "empty{number}")

pub fn build(module: Int, plan: Plan) -> List<u8> {
  var built = ModuleBuilder(if plan.is_late { :late } else { :eager })
  for other in plan.imports { built.import_module("{other}") }
  for other in plan.forwards_all { built.forward_all("{other}") }
  if module % 2 == 0 {
    for name in empty_modules { built.forward_all(name) }
  }

  for variable in 0..2 { _ = built.variable("{variable}") }
  for (name, source) in plan.exports {
    match source {
      :own(variable) if variable == callback_variable => built.export_as(name, :function(0))
      :own(variable) => built.export_as(name, :variable(variable))
      :forwarded(other, original) => built.export_as(name, built.import_name("{other}", original))
    }
  }

  callback = compile(edit built, module, plan.callback, plan.damage == :callback)
  _ = built.function("callback", 0, callback)
  work = compile(edit built, module, plan.work, plan.damage == :work)
  built.export_as("work", built.function("work", 1, work))
  setup = compile(edit built, module, plan.setup, plan.damage == :setup)
  set_logged_setup(edit built, "{module}", setup)
  var bytes = built.to_bytes()
  if plan.damage == :header { bytes[0] = '?' }
  if plan.damage == :tables { bytes.truncate(bytes.size - 1) }
  bytes
}

// The callback is function 0, and an argument stays in register 0.
fn compile(
  edit built: ModuleBuilder,
  module: Int,
  steps: [Step],
  is_damaged: Bool,
) -> List<Instruction> {
  var code = List<Instruction>()
  for step in steps {
    match step {
      :set(variable, number) => code.extend([:int(1, number), :store(:variable(variable), 1)])
      :offer(variable) => code.extend([:load(1, :function(0)), :store(:variable(variable), 1)])
      :keep(variable) => code.push(:store(:variable(variable), 0))
      :fetch(variable, source, name) =>
        code.extend([:load(1, built.import_name("{source}", name)), :store(:variable(variable), 1)])
      :call(other) => code.extend([
        :load(1, built.import_name("{other}", "work")),
        :load(2, :function(0)),
        :call(1, 1, 1),
      ])
      :invoke(source, name) =>
        code.extend([:load(1, built.import_name("{source}", name)), :call(1, 1, 0)])
      :call_back => code.push(:call(1, 0, 0))
      :throw => code.push(:throw(0))
    }
  }

  code + [:int(1, module), if is_damaged { :jump(1000) } else { :ret(1) }]
}

pub fn host_module() -> HostModule {
  var module = HostModule()
  for variable in 0..2 { module.variable(host_names[variable], :int(variable)) }
  module.function(host_names[callback_variable], 0)
  module.function("work", 1)
  module
}

// Host modules. A host function is an operation of its own, which runs the host's code in place.

part of runtime

pub fn no_host(edit _runtime: Runtime, _call: HostCall) -> Value fails Error {
  panic("a runtime with host functions is given their code")
}

pub fn Runtime.add_host_module(
  edit self,
  name: Str,
  variables: [(Text, Value)],
  functions: [(Text, u8)],
) fails Error {
  for (_, first) in variables { @refuse_foreign(first) }
  var built = ModuleBuilder()
  for (variable, _) in variables { built.export_as(variable, built.variable(variable)) }
  for (function, _) in functions { built.export_as(function, built.declare(function)) }
  @add(name, built)

  id = @find(name, none)
  @modules[id].is_host = true
  @modules[id].lifecycle = Lifecycle.without_setup()
  @open(id)
  bases = @modules[id].bases
  for index, (_, first) in variables { @machine.store(bases.slot + index, first) }
  for index, (_, arity) in functions { @machine.install_host(bases.function_id(index), arity) }
}

pub fn Runtime.store(edit self, module: Str, name: Str, given: Value) fails Error {
  id = @find(module, none)
  if @modules[id].is_host and @resolve(id, name).binding.place is :slot(slot) {
    @refuse_foreign(given)
    return @machine.store(slot, given)
  }

  fail :not_a_host_variable(Member { module, name })
}

fn Runtime.call_host(edit self, take arguments: List<Value>, edit steps: Steps) fails Error {
  function = @running_function()
  if @host_calls == 200 { fail @fault_in(function, :too_many_host_calls) }
  call = HostCall { function: @function_member(function), arguments }
  code = copy @host
  (earlier, outer_cutoff) = (@steps_taken, @cutoff)
  if @cutoff is none and steps.limit is some(limit) {
    @cutoff = earlier + 100 * limit - steps.inner
  }

  @host_calls += 1
  answer = code(edit self, call) catch error {
    (@host_calls, @cutoff) = (@host_calls - 1, outer_cutoff)
    fail error
  }

  (@host_calls, @cutoff) = (@host_calls - 1, outer_cutoff)
  steps.inner += @steps_taken - earlier
  @refuse_foreign(answer)
  @machine.answer(answer)
}

// Host modules, whose variables the host stores into and whose functions are its own code.

part of runtime

// Each one uses some of the native stack, since the host's code is running.
const max_host_calls = 200

// How many calls and setups were in progress when a request was made. The request works on top of
// them, and neither finishes nor fails any.
data Outer { calls: Size = 0, pending: Size = 0 }

inline fn Runtime.outer(self) -> Outer { @host_calls.last() else Outer {} }

pub fn Runtime.add_host_module(edit self, name: Str, module: HostModule) fails Error {
  claim if succeeds {
    @modules.size == old @modules.size + 1
      and @modules.last() is some(added)
      and added.lifecycle.status is :ready
      and identical(@trace, old @trace)
  }

  first_values = host.first_values(module)
  if first_values.any(first => @machine.is_foreign(first)) { fail :foreign_function }
  @add_bytes(name, host.to_bytes(module))
  id = ModuleId(@modules.size - 1)
  @modules[id].is_host = true
  @modules[id].lifecycle = Lifecycle.without_setup()
  @open(id)
  for index, first in first_values { @machine.store(@modules[id].bases.slot_of(index), first) }
}

pub fn Runtime.store(edit self, module: Str, name: Str, given: Value) fails Error {
  // Nothing is stored into a script's module, and nothing at all by a call that fails.
  claim if succeeds {
    (old self).directory.find(module) is some(position)
      and (old @modules).get(position) is some(owner)
      and owner.is_host
  }

  claim before Machine.store(_, _, stored) { stored == given }
  claim succeeds == (Machine.store called)

  id = @find(module, none)
  if not @modules[id].is_host { fail :not_a_host_variable(Member { module, name }) }
  var route = List<ModuleId>()
  :slot(slot) = @resolve(id, :given(name), edit route).place
    else fail :not_a_host_variable(Member { module, name })

  if @machine.is_foreign(given) { fail :foreign_function }
  @machine.store(slot, given)
}

// The machine has no operation for calling the host. Instead `host.to_bytes` gives each host
// function a body that reads a variable which never has a value. So a stop at an empty slot is a
// call of the host if it's in such a function, and `answer_host_call` supplies what was read.
inline fn Runtime.is_in_host_function(self) -> Bool { @modules[@running_module()].is_host }

// The machine has stopped in a host function.
fn Runtime.begin_host_call(edit self) -> HostCall fails Error {
  claim @machine.steps_left == old @machine.steps_left

  function = @running_function()
  if @host_calls.size >= max_host_calls { fail @fault_in(function, :too_many_host_calls) }
  @host_calls.push(Outer { calls: @machine.depth(), pending: @pending.size })
  HostCall { function: @function_member(function), arguments: @machine.arguments() }
}

fn Runtime.end_host_call(edit self) {
  _ = @host_calls.pop() else panic("a host function doesn't replace its runtime")
}

// Has the innermost host call return this, when the request that made it is run again.
pub fn Runtime.answer_host_call(edit self, answer: Value) fails Error {
  claim if answer is :function(id) and id.origin != old @machine.origin { fails :foreign_function }

  // The request goes on with the steps that it has.
  claim @machine.steps_left == old @machine.steps_left

  if @machine.is_foreign(answer) { fail @fail_host_call(:foreign_function) }
  @end_host_call()
  @machine.finish_load(answer)
}

// Ends the request that made the innermost host call, and returns the error.
pub fn Runtime.fail_host_call(edit self, take error: Error) -> Error {
  @end_host_call()
  @abandon_request(error)
  error
}

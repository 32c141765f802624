// The runtime as it was before it was tuned. tests/agreement.tests compares the real one with it,
// so keep this folder simple, and change it only when a rule changes.

part setups, linking, resolving, cycles, hosting

import ../../format/builder { ModuleBuilder }
import ./image { Image }
import ../../format/wire { Symbol }
import ../../engine/errors {
  Ambiguous, Error, FaultAt, Malformed, Member, MissingModule, Uninitialized,
}
import ../../engine/events { Event, Failure, FirstCall, Import, Linking, Need, Reason, Use }
import ../../engine/host { HostCall }
import ../../engine/lifecycle { Lifecycle, Status }
import ./machine { Bases, Machine, Patch, Place, Steps }
import ../../engine/value { Fault, FunctionId, Origin, Value }

// Stops a runaway recursion at 64 MB of registers.
pub const default_max_registers = 1 << 22
pub const default_max_text_size = 67_108_864

type ModuleId = index of Runtime.modules

type Module {
  name: Text,
  image: Image,
  is_open: Bool = false,
  is_host: Bool = false,
  bases: Bases = Bases { origin: 0, slot: 0, function: 0 },  // Set when the module is opened.
  links: List<Place?> = [],  // Where each import leads, once it's been used.
  used: List<Resolution?> = [],  // How each got there. This stays if the link is undone.
  forwards: Box<ForwardIndex>? = none,  // Made when it's first asked for a name that it lacks.
  lifecycle: Lifecycle = Lifecycle(),
  importers: List<ModuleId> = [],  // The modules that fail if this one does.
}

// It's unique because a copy could run a setup that the original then runs again.
pub unique type Runtime {
  machine: Machine,
  modules: List<Module> = [],
  ids: Map<Text, ModuleId> = Map(),
  owners: List<ModuleId> = [],  // Each function's module, by FunctionId.
  pending: List<Pending> = [],  // Outermost first.
  provisional: List<ProvisionalLink> = [],
  events: List<Event> = [],
  host: fn(edit Runtime, HostCall) -> Value fails Error,
  host_calls: Size = 0,
  pub step_limit: Int? = none,
  steps_taken: Int = 0,  // By every request so far.
  cutoff: Int? = none,  // A limited request gets no steps once `steps_taken` has reached this.
  pub notes: List<Text> = [],  // For the host's code.
}

// The host's direct reference to an export. Only the runtime that made it will read it.
pub type Link { origin: Origin, place: Place, route: List<ModuleId> }

// `max_registers` limits the registers of all the calls that are in progress at once.
pub fn Runtime.new(
  max_registers: Size = default_max_registers,
  take host: fn(edit Runtime, HostCall) -> Value fails Error = no_host,
  max_text_size: Size = default_max_text_size,
) -> Runtime {
  Runtime { machine: Machine(max_registers, max_text_size), host }
}

pub fn Runtime.add(edit self, name: Str, built: ModuleBuilder) fails Error {
  @add_bytes(name, built.to_bytes())
}

// Checks only the module's header. Modules can be added in any order, and between any two calls.
pub fn Runtime.add_bytes(edit self, name: Str, take bytes: List<u8>) fails Error {
  if @ids.has(name) { fail :duplicate_module(name) }
  image = Image(bytes) catch defect {
    fail :malformed(Malformed { module: name, function: none, defect })
  }

  @modules.push(Module { name, image })
  @ids[name] = ModuleId.at(@modules, @modules.size - 1)
}

// Sets a module up, after the modules that it imports, unless that's been done.
pub fn Runtime.initialize(edit self, module: Str) fails Error {
  var steps = @new_steps()
  if not @demand(@find(module, none), :host) {
    _ = @run(@machine.depth(), @pending.size - 1, edit steps)
  }
}

// Returns none if there's no such module.
pub fn Runtime.status(self, module: Str) -> Status? {
  @modules[try @ids.get(module)].lifecycle.status
}

// Returns an export's current value. Like `call`, it first sets up the modules that it needs.
pub fn Runtime.get(edit self, module: Str, name: Str) -> Value fails Error {
  link = @link(module, name)
  @read(link)
}

// Does all that `get` does, but returns a reference to the export in place of its value.
pub fn Runtime.link(edit self, module: Str, name: Str) -> Link fails Error {
  var steps = @new_steps()
  @link_within(module, name, edit steps)
}

fn Runtime.link_within(edit self, module: Str, name: Str, edit steps: Steps) -> Link fails Error {
  source = @find(module, none)
  loop {
    if @usable_binding(source, name, :host) is some(found) {
      return Link { origin: @machine.origin, place: found.binding.place, route: found.route }
    }

    _ = @run(@machine.depth(), @pending.size - 1, edit steps)
  }
}

// Returns a linked export's current value, with no lookup.
pub fn Runtime.read(self, link: Link) -> Value fails Error {
  if link.origin != @machine.origin { fail :foreign_link }
  for id in link.route {
    if @modules[id].lifecycle.status is :failed(error) { fail error.value }
  }

  @machine.read(link.place) else panic("a Link is only made to a slot that has a value")
}

// Calls an exported function, or the function that an exported variable holds.
pub fn Runtime.call(edit self, module: Str, name: Str, arguments: [Value] = []) -> Value
    fails Error {
  var steps = @new_steps()
  link = @link_within(module, name, edit steps)
  callee = @read(link)
  :function(function) = callee
    else fail :fault(FaultAt { function: Member { module, name }, fault: :not_a_function(callee) })

  @call_within(function, arguments, edit steps)
}

// Calls a function that this runtime returned, with no lookup.
pub fn Runtime.call_function(edit self, function: FunctionId, arguments: [Value] = []) -> Value
    fails Error {
  var steps = @new_steps()
  @call_within(function, arguments, edit steps)
}

fn Runtime.call_within(
  edit self,
  function: FunctionId,
  arguments: [Value],
  edit steps: Steps,
) -> Value fails Error {
  for given in [Value.function(function)] + arguments { @refuse_foreign(given) }
  @enter(function, arguments)
  @run(@machine.depth() - 1, @pending.size, edit steps)
}

fn Runtime.new_steps(self) -> Steps {
  is_cut_off = @cutoff is some(cutoff) and @steps_taken >= cutoff
  Steps(@step_limit.map(limit => if is_cut_off { 0 } else { limit }))
}

fn Runtime.refuse_foreign(self, given: Value) fails Error {
  if given is :function(id) and value.origin_of(id) != @machine.origin { fail :foreign_function }
}

// Returns what has happened since the last call of this, oldest first.
pub fn Runtime.take_trace(edit self) -> List<Event> { replace(edit @events, []) }

// Bytecode can't catch an error, so one ends all but the calls and setups from before the request.
fn Runtime.run(edit self, calls: Size, setups: Size, edit steps: Steps) -> Value fails Error {
  @run_to_end(calls, setups, edit steps) catch error {
    @machine.abandon_calls(calls)
    if @pending.size > setups { @undo_provisional_links(@pending[setups].earlier_links) }
    @fail_pending(error, setups)
    fail error
  }
}

// Runs until only this many calls are in progress and setups are pending.
fn Runtime.run_to_end(edit self, calls: Size, setups: Size, edit steps: Steps) -> Value
    fails Error {
  loop {
    while @is_walking_imports() { @walk_imports() }
    earlier = steps.taken
    stop = @machine.run(edit steps) catch fault {
      @steps_taken += steps.taken - earlier
      fail @fault_in(@running_function(), fault)
    }

    @steps_taken += steps.taken - earlier
    match stop {
      :returned(answer) => {
        if @pending.size > setups and @pending.pop() is some(finished) { @finish_setup(finished) }
        if @pending.size == setups and @machine.depth() == calls { return answer }
      }
      :needs_code(function) => @decode(function)
      :needs_link(index) => @link_import(@running_module(), index)
      :needs_host(arguments) => @call_host(arguments, edit steps)
      :empty_slot(slot) => fail @empty_slot_error([@running_module()], slot)
    }
  }
}

fn Runtime.find(self, name: Str, importer: ModuleId?) -> ModuleId fails Error {
  @ids.get(name) else fail :missing_module(MissingModule {
    name,
    importer: importer.map(id => @modules[id].name),
  })
}

// Reads a module's tables and gives it its slots, unless that's been done.
fn Runtime.open(edit self, id: ModuleId) fails Error {
  edit module = @modules[id]
  if module.is_open { return }
  module.image.open() catch defect {
    fail :malformed(Malformed { module: module.name, function: none, defect })
  }

  function_count = module.image.setup_index() + 1
  module.bases = @machine.reserve(module.image.tables.variables.size, function_count)
  module.links = List.filled(module.image.tables.imports.size, none)
  module.used = List.filled(module.image.tables.imports.size, none)
  module.is_open = true
  @owners.grow_by(function_count, id)
  if not module.is_host { @events.push(:opened(module.name)) }
}

fn Runtime.enter(edit self, function: FunctionId, arguments: [Value]) fails Error {
  if not @machine.has_code(function) { @decode(function) }
  @machine.enter(function, arguments) catch fault { fail @fault_in(function, fault) }
}

fn Runtime.decode(edit self, function: FunctionId) fails Error {
  module = @modules[@owners[value.index_of(function)]]
  if module.lifecycle.status is :failed(error) { fail error.value }
  index = value.index_of(function) - module.bases.function
  body = module.image.decode(index) catch defect {
    name = module.image.function_name(index)
    fail :malformed(Malformed { module: module.name, function: name, defect })
  }

  @machine.install(function, body, module.bases)
  if index != module.image.setup_index() {
    is_from_script = @machine.depth() > 0 and not @modules[@running_module()].is_host
    caller = if is_from_script { @function_member(@running_function()) } else { none }
    @events.push(:decoded(FirstCall { function: @function_member(function), caller }))
  }
}

fn Runtime.running_function(self) -> FunctionId { @machine.function_at(@machine.depth() - 1) }
fn Runtime.running_module(self) -> ModuleId { @owners[value.index_of(@running_function())] }

fn Runtime.function_member(self, function: FunctionId) -> Member {
  module = @modules[@owners[value.index_of(function)]]
  name = module.image.function_name(value.index_of(function) - module.bases.function)
  Member { module: module.name, name }
}

fn Runtime.variable_member(self, owner: ModuleId, slot: Size) -> Member {
  module = @modules[owner]
  name = module.image.name(module.image.tables.variables[slot - module.bases.slot])
  Member { module: module.name, name }
}

fn Runtime.binding_member(self, binding: Binding) -> Member {
  match binding.place {
    :slot(slot) => @variable_member(binding.owner, slot)
    :function(function) => @function_member(function)
  }
}

fn Runtime.fault_in(self, function: FunctionId, fault: Fault) -> Error {
  :fault(FaultAt { function: @function_member(function), fault })
}

// Holds the modules, and does for the machine whatever it stops to ask for.

import /format/builder { ModuleBuilder }
import /format/image { Image }
import ./errors { Error, FaultAt, Malformed, Member, MissingModule }
import ./machine { Bases, Machine, Place }
import ./value { Fault, FunctionId, Value }

// Stops a runaway recursion at 64 MB of registers.
pub const default_max_registers = 1 << 22

type ModuleId = index of Runtime.modules

type Module {
  name: Text,
  image: Image,
  is_open: Bool = false,
  bases: Bases = Bases { slot: 0, function: 0 },  // Set when the module is opened.
}

// It's unique because a copy could run a setup that the original then runs again.
pub unique type Runtime {
  machine: Machine,
  modules: List<Module> = [],
  ids: Map<Text, ModuleId> = Map(),
  owners: List<ModuleId> = [],  // Each function's module, by FunctionId.
}

// `max_registers` limits the registers of all the calls that are in progress at once.
pub fn Runtime.new(max_registers: Size = default_max_registers) -> Runtime {
  Runtime { machine: Machine(max_registers) }
}

pub fn Runtime.add(edit self, name: Str, built: ModuleBuilder) fails Error {
  @add_bytes(name, built.to_bytes())
}

// Checks only the module's header. Modules can be added in any order, and between any two calls.
pub fn Runtime.add_bytes(edit self, name: Str, take bytes: List<u8>) fails Error {
  if @ids.has(name) { fail :duplicate_module(name) }
  image = Image(bytes) catch defect {
    fail :malformed(Malformed { module: name, function: none, defect })
  }

  @modules.push(Module { name, image })
  @ids[name] = ModuleId.at(@modules, @modules.size - 1)
}

// Returns an export's current value.
pub fn Runtime.get(edit self, module: Str, name: Str) -> Value fails Error {
  id = @find(module, none)
  @open(id)
  wanted = Member { module, name }
  [entry] = @modules[id].image.exports_named(name) else fail :missing_export(wanted)
  place: Place = match entry.symbol {
    :variable(index) => :slot(@modules[id].bases.slot + index)
    :function(index) => :function(@modules[id].bases.function_id(index))
    :imported(_) => panic("imports aren't linked yet")
  }

  @machine.read(place) else fail :unset(wanted)
}

// Calls an exported function, or the function that an exported variable holds.
pub fn Runtime.call(edit self, module: Str, name: Str, arguments: [Value] = []) -> Value
    fails Error {
  callee = @get(module, name)
  :function(function) = callee
    else fail :fault(FaultAt { function: Member { module, name }, fault: :not_a_function(callee) })

  @call_function(function, arguments)
}

// Calls a function that this runtime returned, with no lookup.
pub fn Runtime.call_function(edit self, function: FunctionId, arguments: [Value] = []) -> Value
    fails Error {
  @enter(function, arguments)
  @run()
}

// Bytecode can't catch an error, so one ends everything that's in progress.
fn Runtime.run(edit self) -> Value fails Error {
  @run_to_end() catch error {
    @machine.abandon_calls()
    fail error
  }
}

fn Runtime.run_to_end(edit self) -> Value fails Error {
  loop {
    stop = @machine.run() catch fault { fail @fault_in(@running_function(), fault) }
    match stop {
      :returned(answer) => return answer
      :needs_code(function) => @decode(function)
      :needs_link(_) => panic("imports aren't linked yet")
      :empty_slot(slot) => fail @empty_slot_error(@running_module(), slot)
    }
  }
}

fn Runtime.find(self, name: Str, importer: ModuleId?) -> ModuleId fails Error {
  @ids.get(name) else fail :missing_module(MissingModule {
    name,
    importer: importer.map(id => @modules[id].name),
  })
}

// Reads a module's tables and gives it its slots, unless that's been done.
fn Runtime.open(edit self, id: ModuleId) fails Error {
  edit module = @modules[id]
  if module.is_open { return }
  module.image.open() catch defect {
    fail :malformed(Malformed { module: module.name, function: none, defect })
  }

  function_count = module.image.setup_index() + 1
  module.bases = @machine.reserve(module.image.tables.variables.size, function_count)
  module.is_open = true
  @owners.grow_by(function_count, id)
}

fn Runtime.enter(edit self, function: FunctionId, arguments: [Value]) fails Error {
  if not @machine.has_code(function) { @decode(function) }
  @machine.enter(function, arguments) catch fault { fail @fault_in(function, fault) }
}

fn Runtime.decode(edit self, function: FunctionId) fails Error {
  module = @modules[@owners[function.index]]
  index = function.index - module.bases.function
  body = module.image.decode(index) catch defect {
    name = module.image.function_name(index)
    fail :malformed(Malformed { module: module.name, function: name, defect })
  }

  @machine.install(function, body, module.bases)
}

fn Runtime.running_function(self) -> FunctionId { @machine.function_at(@machine.depth() - 1) }
fn Runtime.running_module(self) -> ModuleId { @owners[@running_function().index] }

fn Runtime.function_member(self, function: FunctionId) -> Member {
  module = @modules[@owners[function.index]]
  name = module.image.function_name(function.index - module.bases.function)
  Member { module: module.name, name }
}

fn Runtime.variable_member(self, owner: ModuleId, slot: Size) -> Member {
  module = @modules[owner]
  name = module.image.name(module.image.tables.variables[slot - module.bases.slot])
  Member { module: module.name, name }
}

fn Runtime.fault_in(self, function: FunctionId, fault: Fault) -> Error {
  :fault(FaultAt { function: @function_member(function), fault })
}

fn Runtime.empty_slot_error(self, owner: ModuleId, slot: Size) -> Error {
  :unset(@variable_member(owner, slot))
}

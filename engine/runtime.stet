// Holds the modules, and does for the machine whatever it stops to ask for. The host's
// requests are described in lazylink.stet, which starts each one here and then calls `run`.

part setups
part linking
part resolving
part forwards
part indexing
part surveying
part cycles
part hosting
part allowances
part tracing
part prefetching

import ../format/image { Image }
import ../format/names
import ../format/wire { Symbol }
import ./budget { Budget, cost_of }
import ./directory { Directory }
import ./errors { Ambiguous, Error, FaultAt, Malformed, Member, MissingModule, Uninitialized }
import ./events { Event, Failure, FirstCall, Import, Linking, Need, Reason, Use }
import ./forward_index { ForwardIndex }
import ./host { HostCall, HostModule }
import ./lifecycle { Lifecycle, Status }
import ./machine { Machine, Place }
import ./ops { Bases, FunctionNumber }
import ./value { Fault, FunctionId, Origin, StepCount, Value }

type ModuleId = index of Runtime.modules

type Module {
  image: Image,
  is_host: Bool = false,
  is_surveyed: Bool = false,
  bases: Bases = Bases { slot: 0, function: 0, link: 0 },  // Set when the module is opened.
  first_dependency: Size = 0,  // Its position in the runtime's `dependencies`.
  forwards: Box<Forwards>? = none,  // Set when a search or a survey first needs its sources.
  lifecycle: Lifecycle = Lifecycle(),
}

// It's unique because a copy could run a setup that the original then runs again.
pub unique type Runtime {
  machine: Machine,
  step_limit: StepCount? = none,
  pool: Pool? = none,
  modules: List<Module> = [],
  directory: Directory = Directory(),
  dependencies: List<ModuleId?> = [],  // Each open module's, once they've been looked up.
  // Outermost first. It's empty between the host's outermost requests.
  pending: List<Pending> = [],
  host_calls: List<Outer> = [],  // What the requests of each one in progress are made on top of.
  edges: List<Edge> = [],  // The imports that were visited since nothing was last pending.
  route: List<ModuleId> = [],  // The last link's. Keeping it saves allocating one for each.
  failures: Set<Frozen<Error>> = Set(),  // Each different error that a module has failed with.
  budget: Budget = Budget(),
  indexed: List<ModuleId> = [],            // The modules that have a ForwardIndex.
  exporters: Map<u32, Exporters> = Map(),  // Among the surveyed modules, by the name's hash.
  trace: Trace = Trace {},
}
  claim @host_calls.size <= 200
  claim every method { only_advance(old @modules, @modules) }
  claim every method { stay_in_place(old @modules, @modules) }

// Once a module is open, its tables don't change and its slots and functions don't move.
spec fn stay_in_place(before: [Module], after: [Module]) -> Bool {
  before.size <= after.size and every id, module in before {
    if module.image.is_open() {
      identical(after[id].image, module.image) and after[id].bases == module.bases
    }
  }
}

// No module is removed, none goes back to a stage that it has passed, and none loses its error.
spec fn only_advance(before: [Module], after: [Module]) -> Bool {
  before.size <= after.size and every id, module in before {
    (was, now) = (module.lifecycle.status, after[id].lifecycle.status)
    lifecycle.stage(now) >= lifecycle.stage(was) and (was is not :failed(_) or identical(now, was))
  }
}

// The host's direct reference to an export. Only the runtime that made it will read it.
pub type Link {
  origin: Origin,
  place: Place,
  // The modules that it leads through and to, if it was made during a setup and so they could fail.
  unsettled: List<ModuleId>,
}

pub fn Runtime.new(max_registers: Size, max_text_size: Size, origin: Origin) -> Runtime {
  Runtime { machine: Machine(max_registers, max_text_size, origin) }
}

pub fn Runtime.add_bytes(edit self, name: Str, take bytes: List<u8>) fails Error {
  // Nothing is opened, decoded, linked or set up.
  claim Image.open never called
    and identical(@machine, old @machine)
    and identical(@pending, old @pending)
  claim identical(@modules[..old @modules.size], old @modules)
  claim if succeeds {
    @modules.last() is some(added) and added.lifecycle.status is :dormant
  }

  if @directory.find(name) is not none { fail :duplicate_module(name) }
  image = Image(bytes) catch defect {
    fail :malformed(Malformed { module: name, function: none, defect })
  }

  @modules.push(Module { image })
  @directory.add(name)
}

// The trace only says that the host asked for a module if that's the one that it named.
spec fn Runtime.is_true_cause(self, cause: Demand, id: ModuleId, named: Str) -> Bool {
  cause is not :host or @name(id) == named
}

// Returns false if it has scheduled the module's setup, which `run` then has to do.
pub fn Runtime.try_initialize(edit self, module: Str) -> Bool fails Error {
  claim if (old self).status(module) is some(:failed(first)) {
    fails error and identical(error, first.value)
  }

  claim before Runtime.record_need(_, id, cause) { (old self).is_true_cause(cause, id, module) }

  @demand(@find(module, none), :host)
}

pub fn Runtime.status(self, module: Str) -> Status? {
  @modules[ModuleId(try @directory.find(module))].lifecycle.status
}

// Returns none if it has scheduled a setup, so run and then ask again.
pub fn Runtime.try_link(edit self, module: Str, name: Str) -> Link? fails Error {
  claim if (old self).status(module) is some(:failed(first)) {
    fails error and identical(error, first.value)
  }

  claim before Runtime.record_need(_, id, cause) { (old self).is_true_cause(cause, id, module) }

  binding = try @usable_binding(@find(module, none), :given(name), :host)
  unsettled: List<ModuleId> = if @pending.is_empty() { [] } else { @route }
  Link { origin: @machine.origin, place: binding.place, unsettled }
}

pub fn Runtime.read(self, link: Link) -> Value fails Error {
  claim fails
    == (link.origin != @machine.origin or any id in link.unsettled { has_failed(@modules, id) })

  claim if link.origin == @machine.origin and fails error {
    any id in link.unsettled {
      @modules.get(Int(id)) is some(module)
        and module.lifecycle.status is :failed(first)
        and identical(error, first.value)
    }
  }

  if link.origin != @machine.origin { fail :foreign_link }
  if not link.unsettled.is_empty() { @refuse_failed(link.unsettled) }
  @machine.read(link.place) else panic("a Link is only made to a slot that has a value")
}

// It's apart from `read` so that the links of a program with no host module don't pay for the loop.
fn Runtime.refuse_failed(self, route: [ModuleId]) fails Error {
  for id in route {
    if @modules[id].lifecycle.status is :failed(error) { fail error.value }
  }
}

pub fn Runtime.start_call(edit self, function: FunctionId, arguments: [Value]) fails Error {
  claim if function.origin != old @machine.origin
      or (any argument in arguments {
        argument is :function(id) and id.origin != old @machine.origin
      }) {
    fails :foreign_function and identical(self, old self)
  }

  claim Runtime.record_need never called

  if @machine.is_foreign(:function(function))
      or arguments.any(argument => @machine.is_foreign(argument)) {
    fail :foreign_function
  }

  @enter(FunctionNumber { index: function.index }, arguments)
}

// After `needs_host`, answer the call and run again, or else fail the call.
pub type Progress = finished(Value) | needs_host(HostCall)

pub fn Runtime.run(edit self) -> Progress fails Error {
  claim if fails or result is :finished(_) { @pending.size <= (old self).outer().pending }
  claim before Runtime.record_need(_, _, cause) { cause is not :host }

  // The error that the modules keep is the one that this caller gets.
  claim if fails error { Runtime.abandon_request(_, error) called }

  @run_to_end() catch error {
    @abandon_request(error)
    fail error
  }
}

// Bytecode can't catch an error, so one ends everything that the request has in progress.
fn Runtime.abandon_request(edit self, error: Error) {
  claim if old @pending.size > (old self).outer().pending {
    Runtime.fail_pending(_, error, (old self).outer().pending) called
  }

  // The calls and setups that were in progress when the request was made still are.
  claim @machine.depth() == min((old @machine).depth(), (old self).outer().calls)
  claim identical(@pending, (old @pending).first_items((old self).outer().pending))

  outer = @outer()
  @machine.abandon_calls(outer.calls)
  Pending { first_link, .. } = @pending.get(outer.pending) else return
  @fail_pending(error, outer.pending)
  @machine.undo_provisional_links(first_link)
}

// Runs until the request has no setup pending and no call in progress, or calls a host function.
fn Runtime.run_to_end(edit self) -> Progress fails Error {
  outer = @outer()
  loop {
    while @is_walking_imports() { @walk_imports() }
    stop = @machine.run(is_provisional: not @pending.is_empty()) catch fault {
      fail @fault_in(@running_function(), fault)
    }

    match stop {
      :returned(answer) => {
        if @pending.size == outer.pending { return :finished(answer) }
        @finish_setup(@pending.pop() else panic("what returned was a setup"))
        if @pending.size == outer.pending and @machine.depth() == outer.calls {
          return :finished(answer)
        }
      }
      :needs_code(function) => @decode(function)
      :needs_link(link) => @link_import(link)
      :empty_slot(_) if @is_in_host_function() => return :needs_host(@begin_host_call())
      :empty_slot(slot) => fail @empty_slot_error([@running_module()], slot)
    }
  }
}

fn Runtime.find(self, name: [u8], importer: ModuleId?) -> ModuleId fails Error {
  if @directory.find(name) is some(position) {
    @modules.prefetch(Int(position))
    return ModuleId(position)
  }

  fail :missing_module(MissingModule {
    name: names.text(name),
    importer: importer.map(id => copy @name(id)),
  })
}

inline fn Runtime.name(self, id: ModuleId) -> Str { @directory.name(Int(id)) }

// Reads a module's tables and gives it its slots, unless that's been done.
fn Runtime.open(edit self, id: ModuleId) fails Error {
  edit module = @modules[id]
  if module.image.is_open() { return }
  module.image.open() catch defect {
    fail :malformed(Malformed { module: @name(id), function: none, defect })
  }

  module.bases = @machine.reserve(u32(Int(id)), module.image.scope)
  module.first_dependency = @dependencies.size
  @dependencies.grow_by(module.image.dependency_count, none)
  @budget.grow(names: module.image.export_hashes.size)
  if not module.is_host { @trace.records.push(:opened(id)) }
}

fn Runtime.enter(edit self, function: FunctionNumber, arguments: [Value]) fails Error {
  if not @machine.has_code(function) { @decode(function) }
  @machine.enter(function, arguments) catch fault { fail @fault_in(function, fault) }
}

fn Runtime.decode(edit self, function: FunctionNumber) fails Error {
  owner = @owner(function)
  module = @modules[owner]
  if module.lifecycle.status is :failed(error) { fail error.value }
  index = function.index - module.bases.function
  @prefetch_surroundings(owner, index)
  @machine.install(
    function,
    module.image.body(index),
    module.image.scope,
    module.bases,
  ) catch defect {
    member = @function_member(function)
    fail :malformed(Malformed { module: member.module, function: member.name, defect })
  }

  @prefetch_sources(owner, @machine.last_imports())
  if index != module.image.setup_index() and not module.is_host {
    caller = if @machine.depth() > @outer().calls { @running_function() } else { none }
    @record_decode(function, caller)
  }
}

fn Runtime.running_function(self) -> FunctionNumber { @machine.function_at(@machine.depth() - 1) }
fn Runtime.running_module(self) -> ModuleId { @owner(@running_function()) }

inline fn Runtime.owner(self, function: FunctionNumber) -> ModuleId {
  ModuleId(@machine.owner(function))
}

inline fn Module.name_of(self, place: Place) -> [u8] {
  match place {
    :slot(slot) => @image.variable_name(@bases.variable_in(slot))
    :function(function) => @image.function_name(function.index - @bases.function)
  }
}

fn Runtime.binding_member(self, binding: Binding) -> Member {
  name = names.text(@modules[binding.owner].name_of(binding.place))
  Member { module: @name(binding.owner), name }
}

fn Runtime.function_member(self, function: FunctionNumber) -> Member {
  @binding_member(Binding { owner: @owner(function), place: :function(function) })
}

fn Runtime.fault_in(self, function: FunctionNumber, fault: Fault) -> Error {
  :fault(FaultAt { function: @function_member(function), fault })
}

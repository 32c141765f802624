// A bytecode module runtime that does each piece of work on first use.
//
// Build a module with a ModuleBuilder, or bring its bytes, and add it to a Runtime. Then `call` or
// `get` one of its exports. README.md has an example, and demo/main.stet a longer one.

pub module

import ./engine/errors
import ./engine/events
import ./engine/host as hosting
import ./engine/lifecycle
import ./engine/runtime as linker
import ./engine/value
import ./format/builder
import ./format/code
import ./format/image
import ./format/wire

// Building modules.
pub type ModuleBuilder = builder.ModuleBuilder
pub type Timing = image.Timing
pub type Instruction = code.Instruction
pub type Symbol = wire.Symbol
pub type HostModule = hosting.HostModule

// Running them.
pub type Link = linker.Link
pub type Status = lifecycle.Status
pub type Value = value.Value
pub type FunctionId = value.FunctionId
pub type HostCall = hosting.HostCall
pub type StepCount = value.StepCount

// What can go wrong.
pub type Error = errors.Error
pub type Member = errors.Member
pub type MissingModule = errors.MissingModule
pub type Malformed = errors.Malformed
pub type Defect = wire.Defect
pub type Ambiguous = errors.Ambiguous
pub type Uninitialized = errors.Uninitialized
pub type FaultAt = errors.FaultAt
pub type Fault = value.Fault
pub type ArgumentCount = value.ArgumentCount

// The trace.
pub type Event = events.Event
pub type Need = events.Need
pub type Reason = events.Reason
pub type Use = events.Use
pub type Import = events.Import
pub type Failure = events.Failure
pub type FirstCall = events.FirstCall
pub type Linking = events.Linking

// Stops a runaway recursion at about 4 million registers.
const default_max_registers = 1 << 22

// Stops a text that keeps growing at 64 MiB.
const default_max_text_size = 1 << 26

// The code of a runtime's host functions.
pub trait Host: Owned {
  // The host's own state is `runtime.host`. This can make any request of the runtime, but mustn't
  // replace it. Failing with a request's error passes that on, and `call.refusal(why)` refuses.
  answer(edit runtime: Runtime<Self>, call: HostCall) -> Value fails Error
}

// The host of a runtime that wasn't given one.
pub data NoHost {}

pub NoHost is Host {
  fn answer(edit _runtime: Runtime<NoHost>, call: HostCall) -> Value fails Error {
    fail call.refusal("the runtime was made without a host")
  }
}

// The engine uses no port, so this gives it the random number that marks its links and functions.
//
// H is only a Host on the methods that run code. Otherwise a program that has added this package
// couldn't leave out the `host` argument of `new`.
pub unique type Runtime<H: Owned = NoHost> { engine: linker.Runtime, pub host: H }

// `max_registers` limits the registers of all the calls that are in progress at once, and
// `max_text_size` limits the bytes of a text that a script makes by a join.
pub fn Runtime.new(
  max_registers: Size = default_max_registers,
  take host: H = NoHost {},
  max_text_size: Size = default_max_text_size,
) -> Runtime<H> uses Random {
  origin = Random.below(Int.max_value())
  Runtime { engine: linker.Runtime(max_registers, max_text_size, origin), host }
}

pub fn Runtime.add(edit self, name: Str, built: ModuleBuilder) fails Error {
  @add_bytes(name, built.to_bytes())
}

// Checks only the module's header. Modules can be added in any order, and between any two calls.
pub fn Runtime.add_bytes(edit self, name: Str, take bytes: List<u8>) fails Error {
  @engine.add_bytes(name, bytes)
}

// Adds a module of the host's own, which is ready at once.
pub fn Runtime.add_host_module(edit self, name: Str, module: HostModule) fails Error {
  @engine.add_host_module(name, module)
}

// Changes a host module's variable, for every import of it and every link to it.
pub fn Runtime.store(edit self, module: Str, name: Str, new_value: Value) fails Error {
  @engine.store(module, name, new_value)
}

// Limits the steps of each request that's made from now on, or with none, removes the limit. A step
// is a call that a script makes, or a jump that it takes to the same or an earlier instruction.
// Once the requests inside the outermost limited one have taken 100 times its limit between them,
// each further limited one inside it starts with no steps.
pub fn Runtime.set_step_limit(edit self, limit: StepCount?) { @engine.set_step_limit(limit) }

// Sets a module up, after the modules that it imports, unless that's been done.
pub fn Runtime.initialize<H: Host>(edit self, module: Str) fails Error {
  @request(runtime => {
    if not runtime.engine.try_initialize(module) { _ = runtime.run() }
  })
}

// Returns none if there's no such module. Only a host function sees one that's waiting or running.
pub fn Runtime.status(self, module: Str) -> Status? { @engine.status(module) }

// Returns an export's current value. Like `call`, it first sets up the modules that it needs.
pub fn Runtime.get<H: Host>(edit self, module: Str, name: Str) -> Value fails Error {
  link = @link(module, name)
  @read(link)
}

// Does all that `get` does, but returns a reference to the export in place of its value.
pub fn Runtime.link<H: Host>(edit self, module: Str, name: Str) -> Link fails Error {
  @request(runtime => runtime.find_link(module, name))
}

// Returns a linked export's current value, with no lookup. It fails for another runtime's link, and
// for one that a host function made to or through a module that has failed since.
pub fn Runtime.read(self, link: Link) -> Value fails Error { @engine.read(link) }

// Calls an exported function, or the function that an exported variable holds.
pub fn Runtime.call<H: Host>(edit self, module: Str, name: Str, arguments: [Value] = []) -> Value
    fails Error {
  @request(runtime => {
    link = runtime.find_link(module, name)
    callee = runtime.read(link)
    :function(function) = callee else fail :fault(FaultAt {
      function: Member { module, name },
      fault: :not_a_function(callee),
    })

    runtime.engine.start_call(function, arguments)
    runtime.run()
  })
}

// Calls a function that this runtime returned, with no lookup.
pub fn Runtime.call_function<H: Host>(
  edit self,
  function: FunctionId,
  arguments: [Value] = [],
) -> Value fails Error {
  @request(runtime => {
    runtime.engine.start_call(function, arguments)
    runtime.run()
  })
}

// Returns what has happened since the last call of this, oldest first.
pub fn Runtime.take_trace(edit self) -> List<Event> { @engine.take_trace() }

// Each public call that can run a script does all of its work inside one of these, so that its
// setups and its call share one allowance of steps.
inline fn Runtime.request<H: Owned, T: Owned>(
  edit self,
  work: fn(edit Runtime<H>) -> T fails Error,
) -> T fails Error {
  // Whatever the work does, and however it ends, the request around this one keeps its steps.
  claim @engine.steps_left() == (old @engine).steps_left()

  around = @engine.begin_request()
  answer = work(edit self) catch error {
    @engine.end_request(around)
    fail error
  }

  @engine.end_request(around)
  answer
}

inline fn Runtime.find_link<H: Host>(edit self, module: Str, name: Str) -> Link fails Error {
  loop {
    if @engine.try_link(module, name) is some(link) { return link }
    _ = @run()
  }
}

// Runs the setups or the call that the engine has started, and gives the host each call of its
// functions.
fn Runtime.run<H: Host>(edit self) -> Value fails Error {
  loop {
    match @engine.run() {
      :finished(answer) => return answer
      :needs_host(call) => {
        answer = H.answer(edit self, call) catch error { fail @engine.fail_host_call(error) }
        @engine.answer_host_call(answer)
      }
    }
  }
}

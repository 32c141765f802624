// A bytecode module runtime that does each piece of work on first use.
//
// Build a module with a ModuleBuilder, or bring its bytes, and add it to a Runtime. Then `call` or
// `get` one of its exports. README.md has an example, and demo/main.stet a longer one.

pub module

import ./engine/errors
import ./engine/events
import ./engine/lifecycle
import ./engine/runtime
import ./engine/value
import ./format/builder
import ./format/code
import ./format/image
import ./format/wire

// Building modules.
pub type ModuleBuilder = builder.ModuleBuilder
pub type Timing = image.Timing
pub type Instruction = code.Instruction
pub type Symbol = wire.Symbol

// Running them.
pub type Runtime = runtime.Runtime
pub type Link = runtime.Link
pub type Status = lifecycle.Status
pub type Value = value.Value
pub type FunctionId = value.FunctionId

// What can go wrong.
pub type Error = errors.Error
pub type Member = errors.Member
pub type MissingModule = errors.MissingModule
pub type Malformed = errors.Malformed
pub type Defect = wire.Defect
pub type Ambiguous = errors.Ambiguous
pub type Uninitialized = errors.Uninitialized
pub type FaultAt = errors.FaultAt
pub type Fault = value.Fault
pub type ArgumentCount = value.ArgumentCount

// The trace.
pub type Event = events.Event
pub type Need = events.Need
pub type Reason = events.Reason
pub type Use = events.Use
pub type Import = events.Import
pub type Failure = events.Failure
pub type FirstCall = events.FirstCall
pub type Linking = events.Linking

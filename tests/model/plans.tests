// Programs and requests as plain data, which the model runs as they are and the runtime is given as
// bytecode.

import lazylink { Uninitialized }

// Modules are numbered. Each has the variables 0 and 1, and two functions. It exports `work`, and
// `callback` gets out as a value or under any name. A callback calls nothing, and returns its
// module's number.
pub data Plan {
  is_late: Bool,
  imports: List<Int>,
  forwards_all: List<Int>,
  exports: List<(Text, Source)>,
  setup: List<Step>,
  work: List<Step>,
  callback: List<Step>,
  damage: Damage?,
  is_host: Bool = false,  // Then both of its functions run an Errand.
}

// The host's module exports its two variables and its callback under these names.
pub const host_names: List<Text> = ["x", "y", "z"]

pub data Errand { requests: List<Request>, ending: Ending }
pub type Ending = carries_on | passes_on | refuses

pub type Damage = header | tables | setup | work | callback

pub type Source = own(Size) | forwarded(Int, Text)

// The model keeps a module's callback in this variable, which nothing stores into.
pub const callback_variable = 2

pub type Step =
  | set(Size, Int)
  | offer(Size)  // Stores the module's callback.
  | keep(Size)   // Stores `work`'s argument.
  | fetch(Size, Int, Text)
  | call(Int)          // Calls that module's `work` with this one's callback.
  | invoke(Int, Text)  // Calls an imported callback, or what an imported variable holds.
  | call_back          // Calls `work`'s argument.
  | throw

// The last two name one of the links or functions that the host has been given so far.
pub type Request =
  | add(Int)
  | initialize(Int)
  | get(Int, Text)
  | work(Int)
  | invoke(Int, Text)
  | link(Int, Text)
  | store(Int, Text, Int)
  | limit(Size?)
  | read(Size)
  | call_held(Size)

// How a request ended on the runtime.
pub data Report { answer: Text, cycle: Uninitialized?, statuses: List<Text> }

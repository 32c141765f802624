// A host for drawn programs, whose function `sys.serve` makes random requests. It notes each call,
// and how each request ended.

import lazylink { Error, FunctionId, Host, HostCall, Runtime, Value }
import random { Rng }
import ../drawn/programs { Shape, export_name, module_name, random_exporter }

pub data Server { seed: u64, shape: Shape, notes: List<Text> = [] }

pub type Request =
  | initialize(Text)
  | get(Text, Text)
  | call(Text, Text, Value)
  | store(Text, Text, Value)
  | call_function(FunctionId)
  | limit(Size)

// Each request is given the last one's answer. After 500 notes it makes none, so that it ends.
pub fn serve(
  call: HostCall,
  seed: u64,
  shape: Shape,
  note_count: Size,
  perform: fn(Request) -> Value fails Error,
) -> Value fails Error {
  var rng = random.new(seed *% 1_000_003 +% u64(note_count)), answer = call.arguments[0]
  for _ in 0..if note_count < 500 { rng.below(4) } else { 0 } {
    number = rng.below(shape.name_count)
    (module, name) = (module_name(random_exporter(edit rng, number, shape)), export_name(number))
    request: Request = match rng.below(6) {
      0 => :initialize(module)
      1 => :get(module, name)
      2 => :store(module, name, answer)
      3 if answer is :function(function) => :call_function(function)
      4 if shape.has_loops => :limit(random_limit(edit rng))
      else => :call(module, name, answer)
    }

    answer = perform(request) catch error {
      if rng.below(8) == 0 { fail error }
      :int(0)
    }
  }

  if rng.below(30) == 0 { fail call.refusal("no") }
  answer
}

pub fn random_limit(edit rng: Rng) -> Size { rng.below([4, 20][rng.below(2)]) }

pub fn note_of(call: HostCall) -> Text { "{call.function}({call.arguments[0]})" }

pub Server is Host {
  fn answer(edit runtime: Runtime<Server>, call: HostCall) -> Value fails Error {
    runtime.host.notes.push(note_of(call))
    (seed, shape, count) = (runtime.host.seed, runtime.host.shape, runtime.host.notes.size)
    serve(call, seed, shape, count, request => {
      answer = perform(edit runtime, request) catch error {
        runtime.host.notes.push("{error}")
        fail error
      }

      runtime.host.notes.push("{answer}")
      answer
    })
  }
}

pub fn perform(edit runtime: Runtime<Server>, request: Request) -> Value fails Error {
  match request {
    :limit(steps) => runtime.set_step_limit(steps)
    :initialize(module) => runtime.initialize(module)
    :store(module, name, given) => runtime.store(module, name, given)
    :get(module, name) => return runtime.get(module, name)
    :call(module, name, given) => return runtime.call(module, name, [given])
    :call_function(function) => return runtime.call_function(function, [:int(2)])
  }

  :nil
}

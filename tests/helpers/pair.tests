// The runtime and the plain one in ../plain/, side by side. Each method does the same to both, and
// expects the same of both.

import lazylink { Error, HostCall, HostModule, Link, Runtime, Value }
import random { Rng }
import ../drawn/programs { Shape }
import ../plain/runtime as plain
import ./outcomes { classify, shown_status, trace_of }
import ./server { Request, Server, note_of, serve }

pub type Pair {
  real: Runtime<Server>,
  plain: plain.Runtime,
  links: List<(Link, plain.Link)> = [],  // Every one that the host has been given.
  pub kinds: Set<Text> = Set(),          // The first word of each answer, as `classify` gives it.
}

pub fn Pair.new(
  max_registers: Size = plain.default_max_registers,
  seed: u64 = 0,
  shape: Shape = Shape { module_count: 1, name_count: 1, is_tree: false },
  max_text_size: Size = plain.default_max_text_size,
) -> Pair {
  Pair {
    real: Runtime(max_registers, host: Server { seed, shape }, max_text_size: max_text_size),
    plain: plain.Runtime(max_registers, answer_plainly(_, _, seed, shape), max_text_size),
  }
}

// The plain runtime's host does as a Server does.
fn answer_plainly(edit runtime: plain.Runtime, call: HostCall, seed: u64, shape: Shape) -> Value
    fails Error {
  runtime.notes.push(note_of(call))
  count = runtime.notes.size
  serve(call, seed, shape, count, request => {
    answer = perform_plainly(edit runtime, request) catch error {
      runtime.notes.push("{error}")
      fail error
    }

    runtime.notes.push("{answer}")
    answer
  })
}

fn perform_plainly(edit runtime: plain.Runtime, request: Request) -> Value fails Error {
  match request {
    :limit(steps) => runtime.step_limit = steps
    :initialize(module) => runtime.initialize(module)
    :store(module, name, given) => runtime.store(module, name, given)
    :get(module, name) => return runtime.get(module, name)
    :call(module, name, given) => return runtime.call(module, name, [given])
    :call_function(function) => return runtime.call_function(function, [:int(2)])
  }

  :nil
}

pub fn Pair.set_step_limit(edit self, limit: Size) {
  @real.set_step_limit(limit)
  @plain.step_limit = limit
}

// Adds a host module, in which each of these names is a variable or a function.
pub fn Pair.add_host_module(edit self, module: Str, names: [Text], is_function: fn() -> Bool) {
  var built = HostModule(), variables = List<(Text, Value)>(), functions = List<(Text, u8)>()
  for number, name in names {
    if is_function() {
      built.function(name, 1)
      functions.push((name, 1))
    } else {
      built.variable(name, :int(number))
      variables.push((name, :int(number)))
    }
  }

  @real.add_host_module(module, built)
  @plain.add_host_module(module, variables, functions)
}

fn Pair.agree(edit self, real: Str, expected: Str) {
  expect real == expected
  @kinds.add(real.cut(' ').0)
}

pub fn Pair.add(edit self, module: Str, bytes: [u8]) {
  real = classify(() => {
    @real.add_bytes(module, bytes)
    :nil
  })

  expected = classify(() => {
    @plain.add_bytes(module, bytes)
    :nil
  })

  @agree(real, expected)
}

pub fn Pair.request(edit self, edit rng: Rng, module: Str, name: Str) {
  argument: Value = if rng.below(10) == 0 { Value.of_text("é") } else { :int(rng.below(5)) }
  (real, expected) = match rng.below(9) {
    0 => (
      classify(() => {
        @real.initialize(module)
        :nil
      }),
      classify(() => {
        @plain.initialize(module)
        :nil
      }),
    )
    1..=2 => (classify(() => @real.get(module, name)), classify(() => @plain.get(module, name)))
    3 => @link(module, name)
    else => (
      classify(() => @real.call(module, name, [argument])),
      classify(() => @plain.call(module, name, [argument])),
    )
  }

  @agree(real, expected)
  expect shown_status(@real.status(module)) == shown_status(@plain.status(module))
  if rng.below(4) == 0 { @use_a_link(edit rng, argument) }
}

fn Pair.link(edit self, module: Str, name: Str) -> (Text, Text) {
  var made: Link? = none
  real = classify(() => {
    made = @real.link(module, name)
    :nil
  })

  expected = classify(() => {
    link = @plain.link(module, name)
    if made is some(other) { @links.push((other, link)) }
    :nil
  })

  (real, expected)
}

// Reads an earlier link, and calls it if it's a function. Sometimes each gets the other's function.
fn Pair.use_a_link(edit self, edit rng: Rng, argument: Value) {
  (real_link, plain_link) = rng.choice(@links) else return
  var real = @real.read(real_link), expected = @plain.read(plain_link)
  @agree(classify(() => real), classify(() => expected))
  if rng.below(10) == 0 { swap(edit real, edit expected) }
  if real is :function(real_id) and expected is :function(plain_id) {
    answer = classify(() => @real.call_function(real_id, [argument]))
    @agree(answer, classify(() => @plain.call_function(plain_id, [argument])))
  }
}

pub fn Pair.compare_traces(edit self) {
  expect @real.host.notes == @plain.notes
  expect trace_of(edit @real) == @plain.take_trace().map(event => "{event}")
}

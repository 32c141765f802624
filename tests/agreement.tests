// Runs random programs on the runtime and on the plain one in plain/. Every answer, error and
// event has to be the same, even when modules are damaged, missing or added late.

import lazylink { Error, Link, ModuleBuilder, Runtime, Value }
import random { Rng }
import ./limits
import ./plain/image { Image }
import ./plain/runtime as plain
import ./programs { export_name, module_name, random_exporter }

type Pair {
  real: Runtime,
  plain: plain.Runtime,
  links: List<(Link, plain.Link)> = [],  // Every one that the host has been given.
  kinds: Set<Text> = Set(),
}

// The two number their functions differently, so their answers are compared as text.
fn outcome(attempt: fn() -> Value fails Error) -> Text {
  answer = attempt() catch error { return "{kind_of(error)} {error}" }
  "{if answer is :text(_) { "text" } else { "value" }} {answer}"
}

fn kind_of(error: Error) -> Str {
  match error {
    :duplicate_module(_) => "duplicate"
    :missing_module(_) => "missing_module"
    :malformed(_) => "malformed"
    :missing_export(_) => "missing_export"
    :ambiguous(_) => "ambiguous"
    :uninitialized(_) => "uninitialized"
    :unset(_) => "unset"
    :fault(at) => if at.fault is :stack_full { "stack_full" } else { "fault" }
    :foreign_link => "foreign_link"
    :foreign_function => "foreign_function"
    :not_a_host_variable(_) => "not_a_host_variable"
  }
}

fn Pair.agree(edit self, real: Str, expected: Str) {
  expect real == expected
  @kinds.add(real.cut(' ').0)
}

fn Pair.add(edit self, module: Str, bytes: [u8]) {
  real = outcome(() => {
    @real.add_bytes(module, bytes)
    :nil
  })

  expected = outcome(() => {
    @plain.add_bytes(module, bytes)
    :nil
  })

  @agree(real, expected)
}

fn Pair.request(edit self, edit rng: Rng, module: Str, name: Str) {
  argument: Value = if rng.below(10) == 0 { Value.of_text("é") } else { :int(rng.below(5)) }
  (real, expected) = match rng.below(9) {
    0 => (
      outcome(() => {
        @real.initialize(module)
        :nil
      }),
      outcome(() => {
        @plain.initialize(module)
        :nil
      }),
    )
    1..=2 => (outcome(() => @real.get(module, name)), outcome(() => @plain.get(module, name)))
    3 => @link(module, name)
    else => (
      outcome(() => @real.call(module, name, [argument])),
      outcome(() => @plain.call(module, name, [argument])),
    )
  }

  @agree(real, expected)
  expect @real.status(module).map(status => status_text(status))
    == @plain.status(module).map(status => status_text(status))
  if rng.below(4) == 0 { @use_a_link(edit rng, argument) }
}

fn Pair.link(edit self, module: Str, name: Str) -> (Text, Text) {
  var made: Link? = none
  real = outcome(() => {
    made = @real.link(module, name)
    :nil
  })

  expected = outcome(() => {
    link = @plain.link(module, name)
    if made is some(other) { @links.push((other, link)) }
    :nil
  })

  (real, expected)
}

// Reads an earlier link, and calls it if it's a function. Sometimes each gets the other's function.
fn Pair.use_a_link(edit self, edit rng: Rng, argument: Value) {
  (real_link, plain_link) = rng.choice(@links) else return
  var real = @real.read(real_link), expected = @plain.read(plain_link)
  @agree(outcome(() => real), outcome(() => expected))
  if rng.below(10) == 0 { swap(edit real, edit expected) }
  if real is :function(real_id) and expected is :function(plain_id) {
    answer = outcome(() => @real.call_function(real_id, [argument]))
    @agree(answer, outcome(() => @plain.call_function(plain_id, [argument])))
  }
}

fn status_text(status: lazylink.Status) -> Text {
  match status {
    :dormant => "dormant"
    :waiting | :running => "unfinished"
    :ready => "ready"
    :failed(error) => "{error.value}"
  }
}

fn Pair.compare_traces(edit self) {
  expect @real.take_trace().map(event => "{event}") == @plain.take_trace().map(event => "{event}")
}

// Damage can make a valid endless loop, which a runtime would rightly run forever.
fn has_loop(bytes: [u8]) -> Bool {
  var image = Image(bytes) catch _ { return false }
  image.open() catch _ { return false }
  for index in 0..=image.setup_index() {
    body = image.decode(index) catch _ { continue }
    for at, instruction in body.code {
      if instruction is :jump(target) | :jump_if(_, target) | :jump_unless(_, target)
          and target <= at {
        return true
      }
    }
  }

  false
}

fn damaged(edit rng: Rng, bytes: [u8]) -> List<u8> {
  var result = copy bytes
  at = rng.below(bytes.size)
  match rng.below(4) {
    0 => result.truncate(at)
    1 => result[at..min(at + rng.below(12), bytes.size)].fill(0xff)
    else => result[at] = u8(rng.below([24, 256][rng.below(2)]))
  }

  if has_loop(result) { bytes } else { result }
}

// Returns the kinds of answer that were given.
fn compare(seed: u64) -> Set<Text> {
  var rng = random.new(seed)
  shape = programs.random_shape(edit rng)
  max_registers = 200 + rng.below(400)
  var pair = Pair { real: Runtime(max_registers), plain: plain.Runtime(max_registers) }
  is_flawed = rng.below(3) == 0
  for module in 0..shape.module_count {
    bytes = programs.random_module(edit rng, module, shape)
    match if is_flawed { rng.below(shape.module_count + 1) } else { -1 } {
      0 => {}
      1..=2 => pair.add(module_name(module), damaged(edit rng, bytes))
      else => pair.add(module_name(module), bytes)
    }
  }

  for _ in 0..80 {
    name = rng.below(shape.name_count + 1)
    pair.request(edit rng, module_name(random_exporter(edit rng, name, shape)), export_name(name))
    if rng.below(3) == 0 { pair.compare_traces() }
    if rng.below(10) == 0 {
      module = rng.below(shape.module_count + 1)
      pair.add(module_name(module), programs.random_module(edit rng, module, shape))
    }
  }

  pair.compare_traces()
  pair.kinds
}

test "the runtime agrees with the plain one" (seed: u64) { _ = compare(seed) }

test "the runtime agrees with the plain one on 2,000 programs, which give every kind of answer" {
  set_time_limit(120s)
  var kinds = Set<Text>()
  for seed in 0..2000 { kinds.add_all(compare(u64(seed))) }
  expect kinds.keys().sorted().join(" ")
    == "ambiguous duplicate fault foreign_function malformed missing_export missing_module stack_full text uninitialized unset value"
}

// Returns the program's aims, each with the kinds of answer that a request for it was given.
fn compare_at_limits(seed: u64) -> Set<Text> {
  var rng = random.new(seed), reached = Set<Text>()
  program = limits.random_program(edit rng)
  var pair = Pair { real: Runtime(), plain: plain.Runtime() }
  for (name, bytes) in program.modules { pair.add(name, bytes) }
  for _ in 0..60 {
    probe = program.probes[rng.below(program.probes.size)]
    pair.kinds.clear()
    pair.request(edit rng, probe.module, probe.name)
    pair.compare_traces()
    for kind in pair.kinds { reached.add("{probe.aim}: {kind}") }
  }

  reached
}

test "the runtime agrees with the plain one around its limits" (seed: u64) {
  _ = compare_at_limits(seed)
}

test "the runtime agrees with the plain one on 600 programs, which reach both sides of each limit" {
  set_time_limit(120s)
  var reached = Set<Text>()
  for seed in 0..600 { reached.add_all(compare_at_limits(u64(seed))) }
  for aim in limits.every_aim() {
    expect reached.has("{aim}: text") and reached.has("{aim}: ambiguous")
  }
}

// Forwards any few modules, so that there are many routes to each. Nearly all are late, so that the
// trace shows which route was taken.
fn tangled_module(edit rng: Rng, module_count: Size, name_count: Size) -> List<u8> {
  var built = ModuleBuilder(if rng.below(10) == 0 { :eager } else { :late })
  for _ in 0..rng.below(5) { built.forward_all("{rng.below(module_count)}") }
  for _ in 0..rng.below(3) {
    name = "name{rng.below(name_count)}"
    built.export_as(
      name,
      if rng.below(4) == 0 {
        built.import_name("{rng.below(module_count)}", "name{rng.below(name_count)}")
      } else {
        built.function(name, 1, [:ret(0)])
      },
    )
  }

  built.to_bytes()
}

fn compare_in_tangle(seed: u64) {
  var rng = random.new(seed), pair = Pair { real: Runtime(), plain: plain.Runtime() }
  (module_count, name_count) = (2 + rng.below(40), 1 + rng.below(40))
  var entry = ModuleBuilder(:late)
  for _ in 0..2 + rng.below(12) { entry.forward_all("{rng.below(module_count)}") }
  pair.add("entry", entry.to_bytes())
  for module in rng.below(2)..module_count {  // Module 0 may only come later.
    pair.add("{module}", tangled_module(edit rng, module_count, name_count))
  }

  for round in 0..12 {
    if round == 3 {
      pair.add("0", tangled_module(edit rng, module_count, name_count))
    }

    module = if rng.below(4) == 0 { "{rng.below(module_count)}" } else { "entry" }
    name = "name{rng.below(name_count)}"

    // Asking for one name again and again makes indexes, while most modules are still dormant.
    for _ in 0..1 + rng.below(2) * rng.below(20) { pair.request(edit rng, module, name) }
    pair.compare_traces()
  }
}

test "the runtime agrees with the plain one on tangled forwards" (seed: u64) {
  compare_in_tangle(seed)
}

test "the runtime agrees with the plain one on 2,000 tangles of forwards" {
  set_time_limit(120s)
  for seed in 0..2000 { compare_in_tangle(u64(seed)) }
}

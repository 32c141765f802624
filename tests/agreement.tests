// Runs random programs on the runtime and on the plain one in plain/. Every answer, error and
// event has to be the same, even when modules are damaged, missing or added late.

import lazylink {
  Error, FunctionId, Host, HostCall, HostModule, Link, ModuleBuilder, Runtime, Value,
}
import random { Rng }
import ./drawn/programs { Shape, export_name, module_name, random_exporter }
import ./drawn/thresholds
import ./helpers/outcomes { shown_status, trace_of }
import ./plain/image { Image }
import ./plain/runtime as plain

type Pair {
  real: Runtime<Server>,
  plain: plain.Runtime,
  links: List<(Link, plain.Link)> = [],  // Every one that the host has been given.
  kinds: Set<Text> = Set(),
}

fn Pair.new(
  max_registers: Size = plain.default_max_registers,
  seed: u64 = 0,
  shape: Shape = Shape { module_count: 1, name_count: 1, is_tree: false },
  max_text_size: Size = plain.default_max_text_size,
) -> Pair {
  Pair {
    real: Runtime(max_registers, host: Server { seed, shape }, max_text_size: max_text_size),
    plain: plain.Runtime(max_registers, answer_plainly(_, _, seed, shape), max_text_size),
  }
}

// The host's code, which is the same for both. It notes each call, and how each request ended.

data Server { seed: u64, shape: Shape, notes: List<Text> = [] }

type Request =
  | initialize(Text)
  | get(Text, Text)
  | call(Text, Text, Value)
  | store(Text, Text, Value)
  | call_function(FunctionId)
  | limit(Size)

// Each request is given the last one's answer. After 500 notes it makes none, so that it ends.
fn serve(
  call: HostCall,
  seed: u64,
  shape: Shape,
  note_count: Size,
  perform: fn(Request) -> Value fails Error,
) -> Value fails Error {
  var rng = random.new(seed *% 1_000_003 +% u64(note_count)), answer = call.arguments[0]
  for _ in 0..if note_count < 500 { rng.below(4) } else { 0 } {
    number = rng.below(shape.name_count)
    (module, name) = (module_name(random_exporter(edit rng, number, shape)), export_name(number))
    request: Request = match rng.below(6) {
      0 => :initialize(module)
      1 => :get(module, name)
      2 => :store(module, name, answer)
      3 if answer is :function(function) => :call_function(function)
      4 if shape.has_loops => :limit(random_limit(edit rng))
      else => :call(module, name, answer)
    }

    answer = perform(request) catch error {
      if rng.below(8) == 0 { fail error }
      :int(0)
    }
  }

  if rng.below(30) == 0 { fail call.refusal("no") }
  answer
}

fn random_limit(edit rng: Rng) -> Size { rng.below([4, 20][rng.below(2)]) }

fn note_of(call: HostCall) -> Text { "{call.function}({call.arguments[0]})" }

Server is Host {
  fn answer(edit runtime: Runtime<Server>, call: HostCall) -> Value fails Error {
    runtime.host.notes.push(note_of(call))
    (seed, shape, count) = (runtime.host.seed, runtime.host.shape, runtime.host.notes.size)
    serve(call, seed, shape, count, request => {
      answer = perform(edit runtime, request) catch error {
        runtime.host.notes.push("{error}")
        fail error
      }

      runtime.host.notes.push("{answer}")
      answer
    })
  }
}

fn perform(edit runtime: Runtime<Server>, request: Request) -> Value fails Error {
  match request {
    :limit(steps) => runtime.set_step_limit(steps)
    :initialize(module) => runtime.initialize(module)
    :store(module, name, given) => runtime.store(module, name, given)
    :get(module, name) => return runtime.get(module, name)
    :call(module, name, given) => return runtime.call(module, name, [given])
    :call_function(function) => return runtime.call_function(function, [:int(2)])
  }

  :nil
}

fn answer_plainly(edit runtime: plain.Runtime, call: HostCall, seed: u64, shape: Shape) -> Value
    fails Error {
  runtime.notes.push(note_of(call))
  count = runtime.notes.size
  serve(call, seed, shape, count, request => {
    answer = perform_plainly(edit runtime, request) catch error {
      runtime.notes.push("{error}")
      fail error
    }

    runtime.notes.push("{answer}")
    answer
  })
}

fn perform_plainly(edit runtime: plain.Runtime, request: Request) -> Value fails Error {
  match request {
    :limit(steps) => runtime.step_limit = steps
    :initialize(module) => runtime.initialize(module)
    :store(module, name, given) => runtime.store(module, name, given)
    :get(module, name) => return runtime.get(module, name)
    :call(module, name, given) => return runtime.call(module, name, [given])
    :call_function(function) => return runtime.call_function(function, [:int(2)])
  }

  :nil
}

// Adds a host module, in which each of these names is a variable or a function.
fn Pair.add_host_module(edit self, module: Str, names: [Text], is_function: fn() -> Bool) {
  var built = HostModule(), variables = List<(Text, Value)>(), functions = List<(Text, u8)>()
  for number, name in names {
    if is_function() {
      built.function(name, 1)
      functions.push((name, 1))
    } else {
      built.variable(name, :int(number))
      variables.push((name, :int(number)))
    }
  }

  @real.add_host_module(module, built)
  @plain.add_host_module(module, variables, functions)
}

// The kind of answer or error, and then how it prints. The two runtimes number their functions
// differently, so their answers can only be compared as text.
fn classify(attempt: fn() -> Value fails Error) -> Text {
  answer = attempt() catch error { return "{kind_of(error)} {error}" }
  "{if answer is :text(_) { "text" } else { "value" }} {answer}"
}

fn kind_of(error: Error) -> Str {
  match error {
    :duplicate_module(_) => "duplicate"
    :missing_module(_) => "missing_module"
    :malformed(_) => "malformed"
    :missing_export(_) => "missing_export"
    :ambiguous(_) => "ambiguous"
    :uninitialized(_) => "uninitialized"
    :unset(_) => "unset"
    :fault(at) if at.fault is :step_limit_reached => "step_limit"
    :fault(at) if at.fault is :text_too_long => "too_long"
    :fault(at) => if at.fault is :stack_full { "stack_full" } else { "fault" }
    :foreign_link => "foreign_link"
    :foreign_function => "foreign_function"
    :not_a_host_variable(_) => "not_a_host_variable"
  }
}

fn Pair.agree(edit self, real: Str, expected: Str) {
  expect real == expected
  @kinds.add(real.cut(' ').0)
}

fn Pair.add(edit self, module: Str, bytes: [u8]) {
  real = classify(() => {
    @real.add_bytes(module, bytes)
    :nil
  })

  expected = classify(() => {
    @plain.add_bytes(module, bytes)
    :nil
  })

  @agree(real, expected)
}

fn Pair.request(edit self, edit rng: Rng, module: Str, name: Str) {
  argument: Value = if rng.below(10) == 0 { Value.of_text("é") } else { :int(rng.below(5)) }
  (real, expected) = match rng.below(9) {
    0 => (
      classify(() => {
        @real.initialize(module)
        :nil
      }),
      classify(() => {
        @plain.initialize(module)
        :nil
      }),
    )
    1..=2 => (classify(() => @real.get(module, name)), classify(() => @plain.get(module, name)))
    3 => @link(module, name)
    else => (
      classify(() => @real.call(module, name, [argument])),
      classify(() => @plain.call(module, name, [argument])),
    )
  }

  @agree(real, expected)
  expect shown_status(@real.status(module)) == shown_status(@plain.status(module))
  if rng.below(4) == 0 { @use_a_link(edit rng, argument) }
}

fn Pair.link(edit self, module: Str, name: Str) -> (Text, Text) {
  var made: Link? = none
  real = classify(() => {
    made = @real.link(module, name)
    :nil
  })

  expected = classify(() => {
    link = @plain.link(module, name)
    if made is some(other) { @links.push((other, link)) }
    :nil
  })

  (real, expected)
}

// Reads an earlier link, and calls it if it's a function. Sometimes each gets the other's function.
fn Pair.use_a_link(edit self, edit rng: Rng, argument: Value) {
  (real_link, plain_link) = rng.choice(@links) else return
  var real = @real.read(real_link), expected = @plain.read(plain_link)
  @agree(classify(() => real), classify(() => expected))
  if rng.below(10) == 0 { swap(edit real, edit expected) }
  if real is :function(real_id) and expected is :function(plain_id) {
    answer = classify(() => @real.call_function(real_id, [argument]))
    @agree(answer, classify(() => @plain.call_function(plain_id, [argument])))
  }
}

fn Pair.compare_traces(edit self) {
  expect @real.host.notes == @plain.notes
  expect trace_of(edit @real) == @plain.take_trace().map(event => "{event}")
}

// Damage can make a valid endless loop, which a runtime would rightly run forever.
fn has_loop(bytes: [u8]) -> Bool {
  var image = Image(bytes) catch _ { return false }
  image.open() catch _ { return false }
  for index in 0..=image.setup_index() {
    body = image.decode(index) catch _ { continue }
    for at, instruction in body.code {
      if instruction is :jump(target) | :jump_if(_, target) | :jump_unless(_, target)
          and target <= at {
        return true
      }
    }
  }

  false
}

fn damaged(edit rng: Rng, bytes: [u8]) -> List<u8> {
  var result = copy bytes
  at = rng.below(bytes.size)
  match rng.below(4) {
    0 => result.truncate(at)
    1 => result[at..min(at + rng.below(12), bytes.size)].fill(0xff)
    else => result[at] = u8(rng.below([24, 256][rng.below(2)]))
  }

  if has_loop(result) { bytes } else { result }
}

// Returns the kinds of answer that were given. A program with loops always has a step limit.
fn compare(seed: u64, calls_host: Bool = false, has_loops: Bool = false) -> Set<Text> {
  var rng = random.new(seed)
  shape = Shape { ..programs.random_shape(edit rng), calls_host, has_loops }
  max_registers = 200 + rng.below(400)
  max_text_size = if seed % 5 == 0 { Int(seed / 5 % 160) } else { plain.default_max_text_size }
  var pair = Pair(max_registers, seed, shape, max_text_size)
  is_flawed = rng.below(3) == 0
  if calls_host { pair.add_host_module("sys", ["serve"], () => true) }
  for module in 0..shape.module_count {
    if calls_host and rng.below(5) == 0 {
      numbers = List
        .filled_by(shape.name_count, name => name)
        .filter(name => name % shape.module_count == module)
      pair.add_host_module(
        module_name(module),
        numbers.map(name => export_name(name)),
        () => rng.below(2) == 0,
      )
      continue
    }

    bytes = programs.random_module(edit rng, module, shape)
    match if is_flawed { rng.below(shape.module_count + 1) } else { -1 } {
      0 => {}
      1..=2 => pair.add(module_name(module), damaged(edit rng, bytes))
      else => pair.add(module_name(module), bytes)
    }
  }

  for round in 0..80 {
    if has_loops and round % 8 == 0 {
      limit = random_limit(edit rng)
      pair.real.set_step_limit(limit)
      pair.plain.step_limit = limit
    }

    name = rng.below(shape.name_count + 1)
    pair.request(edit rng, module_name(random_exporter(edit rng, name, shape)), export_name(name))
    if rng.below(3) == 0 { pair.compare_traces() }
    if rng.below(10) == 0 {
      module = rng.below(shape.module_count + 1)
      pair.add(module_name(module), programs.random_module(edit rng, module, shape))
    }
  }

  pair.compare_traces()
  pair.kinds
}

test "the runtime agrees with the plain one" (seed: u64, calls_host: Bool, has_loops: Bool) {
  _ = compare(seed, calls_host, has_loops)
}

test "the runtime agrees with the plain one on 2,000 programs, which give every kind of answer" {
  set_time_limit(120s)
  var kinds = Set<Text>()
  for seed in 0..2000 { kinds.add_all(compare(u64(seed))) }
  expect kinds.keys().sorted().join(" ")
    == "ambiguous duplicate fault foreign_function malformed missing_export missing_module stack_full text too_long uninitialized unset value"
}

test "the runtime agrees with the plain one on 2,000 programs that call the host" {
  set_time_limit(120s)
  var kinds = Set<Text>()
  for seed in 0..2000 { kinds.add_all(compare(u64(seed), calls_host: true)) }
  expect kinds.keys().sorted().join(" ")
    == "ambiguous duplicate fault foreign_function malformed missing_export missing_module not_a_host_variable stack_full text too_long uninitialized unset value"
}

test "the runtime agrees with the plain one on 2,000 programs with loops and step limits" {
  set_time_limit(120s)
  stopped = List
    .filled_by(2000, seed => compare(u64(seed), calls_host: seed % 2 == 0, has_loops: true))
    .count(kinds => kinds.has("step_limit"))
  expect stopped > 1000
}

// Gives one runtime a limit and another none, and compares them until the limit is first reached.
// Returns how many requests stayed within it.
fn compare_with_no_limit(seed: u64) -> Size {
  var rng = random.new(seed)
  shape = Shape { ..programs.random_shape(edit rng), calls_host: rng.below(2) == 0 }
  var limited = Runtime(400, host: Server { seed, shape })
  var free = Runtime(400, host: Server { seed, shape })
  var sys = HostModule()
  sys.function("serve", 1)
  limited.add_host_module("sys", sys)
  free.add_host_module("sys", sys)
  for module in 0..shape.module_count {
    bytes = programs.random_module(edit rng, module, Shape { ..shape, has_loops: true })
    limited.add_bytes(module_name(module), bytes)
    free.add_bytes(module_name(module), bytes)
  }

  limited.set_step_limit(random_limit(edit rng))
  for done in 0..80 {
    name = rng.below(shape.name_count)
    request = Request.call(
      module_name(random_exporter(edit rng, name, shape)),
      export_name(name),
      :int(rng.below(5)),
    )
    answer = classify(() => perform(edit limited, request))
    if (limited.host.notes + [answer]).any(note => note.ends_with("the step limit was reached")) {
      return done
    }

    expect answer == classify(() => perform(edit free, request))
    expect limited.host.notes == free.host.notes
    expect trace_of(edit limited) == trace_of(edit free)
  }

  80
}

test "requests that stay within the limit give the same answers and trace as with none" {
  set_time_limit(120s)
  expect List.filled_by(1000, seed => compare_with_no_limit(u64(seed))).sum() > 20_000
}

// Returns the program's aims, each with the kinds of answer that a request for it was given.
fn compare_at_thresholds(seed: u64) -> Set<Text> {
  var rng = random.new(seed), reached = Set<Text>()
  program = thresholds.random_program(edit rng)
  var pair = Pair()
  for (name, bytes) in program.modules { pair.add(name, bytes) }
  for _ in 0..60 {
    probe = program.probes[rng.below(program.probes.size)]
    pair.kinds.clear()
    pair.request(edit rng, probe.module, probe.name)
    pair.compare_traces()
    for kind in pair.kinds { reached.add("{probe.aim}: {kind}") }
  }

  reached
}

test "the runtime agrees with the plain one around its thresholds" (seed: u64) {
  _ = compare_at_thresholds(seed)
}

test "the runtime agrees with the plain one on 600 programs, on both sides of each threshold" {
  set_time_limit(120s)
  var reached = Set<Text>()
  for seed in 0..600 { reached.add_all(compare_at_thresholds(u64(seed))) }
  for aim in thresholds.every_aim() {
    expect reached.has("{aim}: text") and reached.has("{aim}: ambiguous")
  }
}

// Forwards any few modules, so that there are many routes to each. Nearly all are late, so that the
// trace shows which route was taken.
fn tangled_module(edit rng: Rng, module_count: Size, name_count: Size) -> List<u8> {
  var built = ModuleBuilder(if rng.below(10) == 0 { :eager } else { :late })
  for _ in 0..rng.below(5) { built.forward_all("{rng.below(module_count)}") }
  for _ in 0..rng.below(3) {
    name = "name{rng.below(name_count)}"
    built.export_as(
      name,
      if rng.below(4) == 0 {
        built.import_name("{rng.below(module_count)}", "name{rng.below(name_count)}")
      } else {
        built.function(name, 1, [:ret(0)])
      },
    )
  }

  built.to_bytes()
}

fn compare_in_tangle(seed: u64) {
  var rng = random.new(seed), pair = Pair()
  (module_count, name_count) = (2 + rng.below(40), 1 + rng.below(40))
  var entry = ModuleBuilder(:late)
  for _ in 0..2 + rng.below(12) { entry.forward_all("{rng.below(module_count)}") }
  pair.add("entry", entry.to_bytes())
  for module in rng.below(2)..module_count {  // Module 0 may only come later.
    pair.add("{module}", tangled_module(edit rng, module_count, name_count))
  }

  for round in 0..12 {
    if round == 3 {
      pair.add("0", tangled_module(edit rng, module_count, name_count))
    }

    module = if rng.below(4) == 0 { "{rng.below(module_count)}" } else { "entry" }
    name = "name{rng.below(name_count)}"

    // Asking for one name again and again makes indexes, while most modules are still dormant.
    for _ in 0..1 + rng.below(2) * rng.below(20) { pair.request(edit rng, module, name) }
    pair.compare_traces()
  }
}

test "the runtime agrees with the plain one on tangled forwards" (seed: u64) {
  compare_in_tangle(seed)
}

test "the runtime agrees with the plain one on 2,000 tangles of forwards" {
  set_time_limit(120s)
  for seed in 0..2000 { compare_in_tangle(u64(seed)) }
}

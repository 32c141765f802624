// Runs random programs on the runtime and on the plain one in plain/. Every answer, error and
// event has to be the same, even when modules are damaged, missing or added late.

import random
import ./drawn/damaged { damaged }
import ./drawn/programs { Shape, export_name, module_name, random_exporter }
import ./drawn/tangles { tangle_entry, tangled_module }
import ./drawn/thresholds
import ./helpers/pair { Pair }
import ./helpers/server { random_limit }
import ./plain/runtime as plain

// Returns the kinds of answer that were given. A program with loops always has a step limit.
fn compare(seed: u64, calls_host: Bool = false, has_loops: Bool = false) -> Set<Text> {
  var rng = random.new(seed)
  shape = Shape { ..programs.random_shape(edit rng), calls_host, has_loops }
  max_registers = 200 + rng.below(400)
  max_text_size = if seed % 5 == 0 { Int(seed / 5 % 160) } else { plain.default_max_text_size }
  var pair = Pair(max_registers, seed, shape, max_text_size)
  is_flawed = rng.below(3) == 0
  if calls_host { pair.add_host_module("sys", ["serve"], () => true) }
  for module in 0..shape.module_count {
    if calls_host and rng.below(5) == 0 {
      numbers = List
        .filled_by(shape.name_count, name => name)
        .filter(name => name % shape.module_count == module)
      pair.add_host_module(
        module_name(module),
        numbers.map(name => export_name(name)),
        () => rng.below(2) == 0,
      )
      continue
    }

    bytes = programs.random_module(edit rng, module, shape)
    match if is_flawed { rng.below(shape.module_count + 1) } else { -1 } {
      0 => {}
      1..=2 => pair.add(module_name(module), damaged(edit rng, bytes))
      else => pair.add(module_name(module), bytes)
    }
  }

  for round in 0..80 {
    if has_loops and round % 8 == 0 { pair.set_step_limit(random_limit(edit rng)) }

    name = rng.below(shape.name_count + 1)
    pair.request(edit rng, module_name(random_exporter(edit rng, name, shape)), export_name(name))
    if rng.below(3) == 0 { pair.compare_traces() }
    if rng.below(10) == 0 {
      module = rng.below(shape.module_count + 1)
      pair.add(module_name(module), programs.random_module(edit rng, module, shape))
    }
  }

  pair.compare_traces()
  pair.kinds
}

test "the runtime agrees with the plain one" (seed: u64, calls_host: Bool, has_loops: Bool) {
  _ = compare(seed, calls_host, has_loops)
}

test "the runtime agrees with the plain one on 2,000 programs, which give every kind of answer" {
  set_time_limit(120s)
  var kinds = Set<Text>()
  for seed in 0..2000 { kinds.add_all(compare(u64(seed))) }
  expect kinds.keys().sorted().join(" ")
    == "ambiguous duplicate fault foreign_function malformed missing_export missing_module stack_full text too_long uninitialized unset value"
}

test "the runtime agrees with the plain one on 2,000 programs that call the host" {
  set_time_limit(120s)
  var kinds = Set<Text>()
  for seed in 0..2000 { kinds.add_all(compare(u64(seed), calls_host: true)) }
  expect kinds.keys().sorted().join(" ")
    == "ambiguous duplicate fault foreign_function malformed missing_export missing_module not_a_host_variable stack_full text too_long uninitialized unset value"
}

test "the runtime agrees with the plain one on 2,000 programs with loops and step limits" {
  set_time_limit(120s)
  stopped = List
    .filled_by(2000, seed => compare(u64(seed), calls_host: seed % 2 == 0, has_loops: true))
    .count(kinds => kinds.has("step_limit"))
  expect stopped > 1000
}

// Returns the program's aims, each with the kinds of answer that a request for it was given.
fn compare_at_thresholds(seed: u64) -> Set<Text> {
  var rng = random.new(seed), reached = Set<Text>()
  program = thresholds.random_program(edit rng)
  var pair = Pair()
  for (name, bytes) in program.modules { pair.add(name, bytes) }
  for _ in 0..60 {
    probe = program.probes[rng.below(program.probes.size)]
    pair.kinds.clear()
    pair.request(edit rng, probe.module, probe.name)
    pair.compare_traces()
    for kind in pair.kinds { reached.add("{probe.aim}: {kind}") }
  }

  reached
}

test "the runtime agrees with the plain one around its thresholds" (seed: u64) {
  _ = compare_at_thresholds(seed)
}

test "the runtime agrees with the plain one on 600 programs, on both sides of each threshold" {
  set_time_limit(120s)
  var reached = Set<Text>()
  for seed in 0..600 { reached.add_all(compare_at_thresholds(u64(seed))) }
  for aim in thresholds.every_aim() {
    expect reached.has("{aim}: text") and reached.has("{aim}: ambiguous")
  }
}

fn compare_in_tangle(seed: u64) {
  var rng = random.new(seed), pair = Pair()
  (module_count, name_count) = (2 + rng.below(40), 1 + rng.below(40))
  pair.add("entry", tangle_entry(edit rng, module_count))
  for module in rng.below(2)..module_count {  // Module 0 may only come later.
    pair.add("{module}", tangled_module(edit rng, module_count, name_count))
  }

  for round in 0..12 {
    if round == 3 {
      pair.add("0", tangled_module(edit rng, module_count, name_count))
    }

    module = if rng.below(4) == 0 { "{rng.below(module_count)}" } else { "entry" }
    name = "name{rng.below(name_count)}"

    // Asking for one name again and again makes indexes, while most modules are still dormant.
    for _ in 0..1 + rng.below(2) * rng.below(20) { pair.request(edit rng, module, name) }
    pair.compare_traces()
  }
}

test "the runtime agrees with the plain one on tangled forwards" (seed: u64) {
  compare_in_tangle(seed)
}

test "the runtime agrees with the plain one on 2,000 tangles of forwards" {
  set_time_limit(120s)
  for seed in 0..2000 { compare_in_tangle(u64(seed)) }
}

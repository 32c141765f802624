// Runs random programs on the runtime and on the model, and compares them. The model, and all else
// that this takes, is in model/.

import lazylink { ModuleBuilder }
import random
import ./helpers/logged { runtime_of, setup_log }
import ./model/compiler { empty_modules }
import ./model/driver { Driver, perform_and_report, work_of }
import ./model/generator {
  add_host, random_plan, random_request, random_request_with_host, with_limits,
}
import ./model/model { Model }
import ./model/plans { Request }

// Returns the first word of each answer.
fn compare(seed: u64, has_host: Bool = false, has_limits: Bool = false) -> Set<Text> {
  var rng = random.new(seed)
  module_count = 1 + rng.below(7) + Int(has_host)
  (has_damage, has_gaps) = (rng.below(3) == 0, rng.below(3) == 0)
  var plans =
    List.filled_by(module_count, module => random_plan(edit rng, module, module_count, has_damage))
  if has_host { add_host(edit rng, edit plans) }
  var model = Model { seed, plans, has_limits }
  var runtime = runtime_of([], Driver { seed, plans, has_limits })
  for name in empty_modules { runtime.add(name, ModuleBuilder()) }
  var requests = List.filled_by(module_count, module => Request.add(module))
  if has_gaps { requests.retain(_ => rng.below(4) > 0) }
  if has_host {
    for _ in 0..20 {
      requests.push(random_request_with_host(edit rng, module_count))
    }
  } else {
    for _ in 0..60 { requests.push(random_request(edit rng, module_count)) }
  }

  if has_limits { requests = with_limits(edit rng, requests) }
  for request in requests {
    _ = perform_and_report(edit runtime, request)
    model.reports = replace(edit runtime.host.reports, Deque())
    model.needs.clear()
    _ = model.attempt(request)
    expect model.reports.is_empty() and runtime.host.calls == model.host_calls

    var needs = List<Text>()
    for event in runtime.take_trace() {
      if work_of(event) is some(work) { expect model.needed.has(work) }
      if event is :needed(need) and need.module.to_int() is not none { needs.push("{event}") }
    }

    expect needs == model.needs

    log = setup_log(edit runtime)
    expect log == model.log.join(" ")
    expect Set.of(log.words().list()).size == log.words().count()  // No setup ran twice.
  }

  model.kinds
}

test "the runtime agrees with the model" (seed: u64, has_host: Bool, has_limits: Bool) {
  _ = compare(seed, has_host, has_limits)
}

test "the runtime agrees with the model on 10,000 programs, which give every kind of answer" {
  set_time_limit(120s)
  var kinds = Set<Text>()
  for seed in 0..10_000 { kinds.add_all(compare(u64(seed))) }
  expect kinds.keys().sorted().join(" ")
    == "absent ambiguous called done duplicate malformed missing read returned thrown uncallable uninitialized unset value"
}

test "it agrees on 10,000 with a host that calls back, and is given every kind of answer too" {
  set_time_limit(120s)
  var kinds = Set<Text>()
  for seed in 0..10_000 { kinds.add_all(compare(u64(seed), has_host: true)) }
  every_kind = "absent ambiguous called done duplicate malformed missing read refused returned thrown uncallable uninitialized unset unstorable value"
  expect kinds == Set.of(every_kind.words().list().flat_map(kind => ["{kind}", "inner-{kind}"]))
}

test "it agrees on 5,000 with step limits, which stop both outer and inner requests" {
  set_time_limit(120s)
  var kinds = Set<Text>()
  for seed in 0..5000 {
    kinds.add_all(compare(u64(seed), has_host: seed % 4 > 0, has_limits: true))
  }

  expect kinds.has("stopped") and kinds.has("inner-stopped")
}

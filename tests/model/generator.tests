// Draws plans, and the requests that the host makes of them.

import random { Rng }
import ./plans { Damage, Errand, Plan, Request, Source, Step, callback_variable, host_names }

fn random_name(edit rng: Rng) -> Text { ["x", "y", "z"][rng.below(3)] }

pub fn random_plan(edit rng: Rng, module: Int, module_count: Size, may_be_damaged: Bool) -> Plan {
  var imports = List.filled_by(module_count, other => other)
  rng.shuffle(edit imports)
  imports.truncate(rng.below(4))

  var exports = List<(Text, Source)>()
  for name in ["x", "y", "z", "z"] {
    if rng.below(3) == 0 { continue }
    if rng.below(3) == 0 and rng.choice(imports) is some(other) {
      exports.push((name, :forwarded(other, random_name(edit rng))))
    } else {
      exports.push((name, :own(rng.below(callback_variable + 1))))
    }
  }

  var setup = random_steps(edit rng, imports, module_count)
  for variable in 0..2 {
    if rng.below(10) == 0 { continue }
    setup.push(if rng.below(2) == 0 { :offer(variable) } else { :set(variable, rng.below(1000)) })
  }

  rng.shuffle(edit setup)
  var end_of_work: List<Step> = [:set(rng.below(2), rng.below(1000))]
  if rng.below(2) == 0 { end_of_work.push(:keep(rng.below(2))) }
  if rng.below(4) == 0 { end_of_work.push(:call_back) }
  Plan {
    is_late: rng.below(if module_count % 2 == 0 { 3 } else { 2 }) == 0,
    imports,
    forwards_all: imports.filter(_ => rng.below(2) == 0),
    exports,
    setup,
    work: random_steps(edit rng, imports, module) + end_of_work,
    callback: random_steps(edit rng, imports, 0).filter(step => step is not :invoke(_, _))
      + [:set(rng.below(2), rng.below(1000))],
    damage: if may_be_damaged and rng.below(4) == 0 { rng.choice(Damage.all) } else { none },
  }
}

// These only call the modules below `callee_limit`, so that `work` can't recurse forever.
fn random_steps(edit rng: Rng, imports: [Int], callee_limit: Int) -> List<Step> {
  var steps = List<Step>()
  for other in imports {
    if rng.below(4) == 0 {
      steps.push(:fetch(rng.below(2), other, random_name(edit rng)))
    }

    if rng.below(4) == 0 and other < callee_limit { steps.push(:call(other)) }
    if rng.below(6) == 0 { steps.push(:invoke(other, random_name(edit rng))) }
  }

  if rng.below(15) == 0 { steps.push(:throw) }
  steps
}

pub fn random_request(edit rng: Rng, module_count: Size) -> Request {
  module = rng.below(module_count)
  match rng.below(12) {
    0 => :add(module)
    1 => :initialize(module)
    2..=4 => :work(module)
    5 => :invoke(module, random_name(edit rng))
    6 => :link(module, random_name(edit rng))
    7 => :read(rng.below(3))
    8 => :call_held(rng.below(3))
    else => :get(module, random_name(edit rng))
  }
}

pub fn random_request_with_host(edit rng: Rng, module_count: Size) -> Request {
  if rng.below(10) > 0 { return random_request(edit rng, module_count) }
  :store(rng.below(2) * rng.below(module_count), random_name(edit rng), rng.below(1000))
}

// Sets, changes or removes the step limit ahead of some of the requests.
pub fn with_limits(edit rng: Rng, requests: [Request]) -> List<Request> {
  var mixed = List<Request>()
  for request in requests {
    if rng.below(4) == 0 {
      mixed.push(:limit(if rng.below(5) == 0 { none } else { rng.below(10) }))
    }

    mixed.push(request)
  }

  mixed
}

// Makes module 0 the host's, and has about half of the others call it.
pub fn add_host(edit rng: Rng, edit plans: List<Plan>) {
  plans[0] = Plan {
    is_late: false,
    imports: [],
    forwards_all: [],
    exports: List.filled_by(3, variable => (copy host_names[variable], Source.own(variable))),
    setup: [],
    work: [],
    callback: [],
    damage: none,
    is_host: true,
  }

  for edit plan in plans[1..] {
    if rng.below(3) == 0 { continue }
    plan.imports.push_unique(0)
    if rng.below(4) > 0 { plan.setup.insert(rng.below(plan.setup.size + 1), :call(0)) }
    if rng.below(4) == 0 { plan.work.insert(rng.below(plan.work.size + 1), :call(0)) }
  }
}

// What the host does for the call that has this number. It stops a recursion by doing nothing.
pub fn random_errand(
  seed: u64,
  number: Int,
  nesting: Size,
  module_count: Size,
  has_limits: Bool,
) -> Errand {
  var rng = random.new(seed *% 1_000_003 +% u64(number))
  count = if nesting < 3 { rng.below(5) } else { 0 }
  requests = List.filled_by(count, _ => random_request_with_host(edit rng, module_count))
  Errand {
    requests: if has_limits { with_limits(edit rng, requests) } else { requests },
    ending: match rng.below(10) {
      0 => :refuses
      1..=2 => :passes_on
      else => :carries_on
    },
  }
}

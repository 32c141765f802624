// Gives each request its steps, between `begin_request` and `end_request`. Nothing else sets them:
// the machine only counts down those of the innermost request.
//
// A request that a host function makes doesn't use the steps of those around it, so that a setup
// can outlive a plugin that it loads. That alone would multiply the work at each level, so the
// requests inside a limited one also draw on a pool, and get no steps once it's used up.

part of runtime

// The pool is this many times the limit.
const pooled_limits = 100

// The outermost limited request's, for as long as that's in progress.
data Pool {
  limit: StepCount,
  taken: StepCount = 0,         // By the requests inside it, when they were last counted.
  inner_requests: Size = 0,     // How many of those are in progress.
  when_counted: StepCount = 0,  // The steps that the innermost one had then.
}

// The steps of a request that's waiting for one inside it to end.
pub type PutAside { steps: StepCount }

pub fn Runtime.set_step_limit(edit self, limit: StepCount?) {
  // The requests in progress keep the steps that they have.
  claim identical(self, Runtime { ..old self, step_limit: limit })

  @step_limit = limit
}

// The innermost request's.
pub spec fn Runtime.steps_left(self) -> StepCount { @machine.steps_left }

// Give the result to `end_request`, however the request ends.
pub fn Runtime.begin_request(edit self) -> PutAside {
  claim result.steps == old @machine.steps_left

  // A limited request gets the whole limit, or none if it's inside one whose pool is used up.
  claim if @step_limit is some(limit) {
    is_refused =
      old @pool is some(pool) and all_taken(pool, old @machine.steps_left) >= 100 * pool.limit
    @machine.steps_left == if is_refused { 0 } else { limit }
  }

  // No inner request renews the pool.
  claim if old @pool is some(pool) { is_carried_on(pool, old @machine.steps_left, @pool, 1) }

  around = @machine.steps_left
  var steps = @step_limit else machine.unlimited_steps
  if edit @pool is some(pool) {
    pool.count(around)
    if @step_limit is not none and pool.taken / pooled_limits >= pool.limit { steps = 0 }
    pool.inner_requests += 1
    pool.when_counted = steps
  } else if @step_limit is some(limit) {
    @pool = Pool { limit }
  }

  @machine.steps_left = steps
  PutAside { steps: around }
}

pub fn Runtime.end_request(edit self, around: PutAside) {
  // The request around it goes on with the steps that were put aside, whatever this one did.
  claim @machine.steps_left == around.steps

  // The pool ends with its own request, and with no other.
  claim if old @pool is some(pool) and pool.inner_requests > 0 {
    is_carried_on(pool, old @machine.steps_left, @pool, -1)
  } else {
    @pool is none
  }

  if edit @pool is some(pool) {
    if pool.inner_requests == 0 {
      @pool = none
    } else {
      pool.count(@machine.steps_left)
      pool.inner_requests -= 1
      pool.when_counted = around.steps
    }
  }

  @machine.steps_left = around.steps
}

// The innermost request has `left` steps, and another is about to take its place. The pool's own
// request takes nothing from it.
inline fn Pool.count(edit self, left: StepCount) {
  if @inner_requests > 0 { @taken += @when_counted - left }
}

// What the requests inside have taken by now, if the innermost request has `left` steps.
spec fn all_taken(pool: Pool, left: StepCount) -> Int {
  if pool.inner_requests == 0 { pool.taken } else { pool.taken + pool.when_counted - left }
}

// It's the same pool, with nothing forgotten, and with this change in its inner requests.
spec fn is_carried_on(before: Pool, left: StepCount, after: Pool?, change: Int) -> Bool {
  after is some(pool)
    and pool.limit == before.limit
    and pool.taken == all_taken(before, left)
    and pool.inner_requests == before.inner_requests + change
}

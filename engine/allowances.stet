// Gives each request its steps.
//
// A request that a host function makes doesn't use the steps of those around it, so that a setup
// can outlive a plugin that it loads. That alone would multiply the work at each level, so the
// requests inside a limited one also draw on a pool, and get no steps once it's used up.

part of runtime

// The pool is this many times the limit.
const pooled_limits = 100

// The outermost limited request's. It was made with `depth` host calls in progress, and the
// requests inside it have taken `taken` steps so far.
data Pool { depth: Size, limit: StepCount, taken: StepCount = 0 }

pub fn Runtime.set_step_limit(edit self, limit: StepCount?) {
  // The requests in progress keep the steps that they have.
  claim identical(self, Runtime { ..old self, step_limit: limit })

  @step_limit = limit
}

// Each request does this once, before it first runs.
pub fn Runtime.allow_steps(edit self) {
  // A limited request gets the whole limit, or none if it's inside one whose pool is used up.
  claim if @step_limit is some(limit) {
    is_refused = (old self).outer_pool() is some(pool) and pool.taken >= 100 * pool.limit
    @machine.steps_left == if is_refused { 0 } else { limit }
  }

  // No inner request renews the pool, or touches the steps that were put aside.
  claim if (old self).outer_pool() is some(pool) { @pool == pool }
  claim @host_calls == old @host_calls

  if @outer_pool() is some(pool) {
    is_used_up = pool.taken / pooled_limits >= pool.limit
    @machine.steps_left = match @step_limit {
      some(limit) => if is_used_up { 0 } else { limit }
      none => machine.unlimited_steps
    }
  } else {
    @pool = @step_limit.map(limit => Pool { depth: @host_calls.size, limit })
    @machine.steps_left = @step_limit else machine.unlimited_steps
  }
}

// The pool of a request around the innermost one. An ended request's is only there until the next
// request at its depth begins, and so is never taken for that.
inline fn Runtime.outer_pool(self) -> Pool? {
  if @pool is some(pool) and pool.depth < @host_calls.size { pool } else { none }
}

// The innermost request has just run, and began that run with `had` steps.
inline fn Runtime.count_steps(edit self, had: StepCount) {
  if @outer_pool() is some(pool) {
    @pool = Pool { ..pool, taken: pool.taken + (had - @machine.steps_left) }
  }
}

// How far a module's setup has got. This is the only code that can change that.

import ./errors { Error }

pub type Status =
  | dormant
  | waiting  // Its imports are being set up.
  | running  // Its own setup is running.
  | ready
  | failed(Frozen<Error>)

pub type Lifecycle { pub readonly status: Status }
  // A module never goes back, so it can't come to `running` twice.
  claim every method { stage(@status) >= stage(old @status) }
  // Its first error is its error for good.
  claim every method {
    if old @status is :failed(_) { identical(@status, old @status) }
  }

pub spec fn stage(status: Status) -> Int {
  match status {
    :dormant => 0
    :waiting => 1
    :running => 2
    :ready => 3
    :failed(_) => 4
  }
}

pub fn Lifecycle.new() -> Lifecycle { Lifecycle { status: :dormant } }

pub fn Lifecycle.without_setup() -> Lifecycle { Lifecycle { status: :ready } }

pub fn Lifecycle.wait_for_imports(edit self) {
  require @status is :dormant

  @status = :waiting
}

pub fn Lifecycle.start_setup(edit self) {
  require @status is :waiting
  claim @status is :running

  @status = :running
}

pub fn Lifecycle.finish_setup(edit self) {
  require @status is :running

  @status = :ready
}

// Returns false if the module had already failed. One that's ready can still fail, when it's in a
// cycle with a module whose setup comes later.
pub fn Lifecycle.mark_failed(edit self, error: Frozen<Error>) -> Bool {
  claim result == (old @status is not :failed(_))
  claim if result { identical(@status, :failed(error)) }

  if @status is :failed(_) { return false }
  @status = :failed(error)
  true
}

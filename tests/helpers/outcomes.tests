// What a request did, in a form that a test can compare.

import lazylink { Error, Host, Member, Runtime, Status, Value }

pub fn member(module: Str, name: Str) -> Member { Member { module, name } }

pub fn error_of<T>(attempt: fn() -> T fails Error) -> Error? {
  _ = attempt() catch error { return error }
  none
}

// The result or the error, as it prints.
pub fn outcome(attempt: fn() -> Value fails Error) -> Text {
  ("{attempt()}") catch error { "{error}" }
}

// The outcome of calling a function of the module `app`, with no argument or with one.
pub fn call_app<H: Host>(edit runtime: Runtime<H>, name: Str, number: Int? = none) -> Text {
  arguments: List<Value> = if number is some(given) { [:int(given)] } else { [] }
  outcome(() => runtime.call("app", name, arguments))
}

pub fn stopped_in(function: Str) -> Text { "in {function}: the step limit was reached" }

pub fn outcome_of_initializing<H: Host>(edit runtime: Runtime<H>, module: Str) -> Text {
  runtime.initialize(module) catch error { return "{error}" }
  "done"
}

pub fn status_of<H: Owned>(runtime: Runtime<H>, module: Str) -> Text {
  shown_status(runtime.status(module))
}

// A failed module's status is its error.
pub fn shown_status(status: Status?) -> Text {
  match status else return "absent" {
    :dormant => "dormant"
    :waiting => "waiting"
    :running => "running"
    :ready => "ready"
    :failed(error) => "{error.value}"
  }
}

pub fn trace_of<H: Owned>(edit runtime: Runtime<H>) -> List<Text> {
  runtime.take_trace().map(event => "{event}")
}

// The kind of answer or error, and then how it prints. Two runtimes can number their functions
// differently, so their answers are compared as this text.
pub fn classify(attempt: fn() -> Value fails Error) -> Text {
  answer = attempt() catch error { return "{kind_of(error)} {error}" }
  "{if answer is :text(_) { "text" } else { "value" }} {answer}"
}

fn kind_of(error: Error) -> Str {
  match error {
    :duplicate_module(_) => "duplicate"
    :missing_module(_) => "missing_module"
    :malformed(_) => "malformed"
    :missing_export(_) => "missing_export"
    :ambiguous(_) => "ambiguous"
    :uninitialized(_) => "uninitialized"
    :unset(_) => "unset"
    :fault(at) if at.fault is :step_limit_reached => "step_limit"
    :fault(at) if at.fault is :text_too_long => "too_long"
    :fault(at) => if at.fault is :stack_full { "stack_full" } else { "fault" }
    :foreign_link => "foreign_link"
    :foreign_function => "foreign_function"
    :not_a_host_variable(_) => "not_a_host_variable"
  }
}

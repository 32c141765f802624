// What bytecode computes with, and how a computation goes wrong.

// A random number that a runtime marks its functions and links with, so that it can refuse
// another's.
pub type Origin = Int

// A function of one runtime.
pub type FunctionId { internal origin: Origin, internal index: Size }

pub FunctionId is Equal

// These are for the plain runtime in tests/. The package's callers can't reach them.
pub fn function_id(origin: Origin, index: Size) -> FunctionId { FunctionId { origin, index } }
pub fn origin_of(function: FunctionId) -> Origin { function.origin }
pub fn index_of(function: FunctionId) -> Size { function.index }

// A text is shared, so copying any value takes constant time.
pub type Value = nil | bool(Bool) | int(Int) | text(Frozen<Text>) | function(FunctionId)

pub fn Value.of_text(take text: Text) -> Value { :text(Frozen.of(text)) }

pub Value is Shown {
  fn text(self) -> Text {
    match self {
      :nil => "nil"
      :bool(truth) => "{truth}"
      :int(number) => "{number}"
      :text(text) => text.value
      :function(_) => "<function>"
    }
  }
}

// A step is a call that bytecode makes, or a jump that it takes to the same or an earlier place.
pub type StepCount = Int where it >= 0

pub type Fault =
  | thrown(Value)
  | not_an_int(Value)
  | not_a_bool(Value)
  | not_a_function(Value)
  | wrong_argument_count(ArgumentCount)
  | overflow
  | division_by_zero
  | stack_full
  | refused(Text)  // By a host function.
  | too_many_host_calls
  | step_limit_reached
  | text_too_long

pub data ArgumentCount { expected: Int, given: Int }

pub Fault is Shown {
  fn text(self) -> Text {
    match self {
      :thrown(value) => "threw {value}"
      :not_an_int(value) => "{value} isn't an integer"
      :not_a_bool(value) => "{value} isn't true or false"
      :not_a_function(value) => "{value} isn't a function"
      :wrong_argument_count(count) =>
        "expected {count.expected.with_noun("argument")}, but was given {count.given}"
      :overflow => "the result doesn't fit in 64 bits"
      :division_by_zero => "division by zero"
      :stack_full => "the calls need more registers than max_registers allows"
      :refused(why) => "the host refused: {why}"
      :too_many_host_calls => "too many host calls are in progress"
      :step_limit_reached => "the step limit was reached"
      :text_too_long => "the text would be too long"
    }
  }
}

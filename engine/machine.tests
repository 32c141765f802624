import random { Rng }
import ../format/code as format { Instruction }

const first = FunctionNumber { index: 0 }
const second = FunctionNumber { index: 1 }
const bases = Bases { slot: 0, function: 0, link: 0 }
const scope = Scope { variables: 2, functions: 2, imports: 8 }

fn Machine.define(edit self, function: FunctionNumber, arity: u8, code: [Instruction]) {
  @install(function, format.encode(arity, code), scope, bases) catch defect { panic("{defect}") }
}

// A machine with two slots and two functions, about to run `code` as the first one.
fn started(code: [Instruction], arguments: [Value] = []) -> Machine {
  var machine = Machine(max_registers: 1000, max_text_size: 1 << 26, origin: 7)
  _ = machine.reserve(0, scope)
  machine.define(first, u8(arguments.size), code)
  machine.enter(first, arguments)
  machine
}

fn result_of(code: [Instruction], arguments: [Value] = []) -> Value {
  var machine = started(code, arguments)
  :returned(answer) = machine.run() else panic("the code stopped early")
  answer
}

// Runs an instruction that reads registers 0 and 1 and writes register 2.
fn apply(instruction: Instruction, a: Value, b: Value) -> Value {
  result_of([instruction, :ret(2)], [a, b])
}

fn expect_exact(instruction: Instruction, a: Int, b: Int, exact: i128) {
  if Int.of(exact) is some(number) {
    expect apply(instruction, :int(a), :int(b)) == :int(number)
  } else {
    expect apply(instruction, :int(a), :int(b)) fails :overflow
  }
}

test "arithmetic is exact, or else it's a fault" {
  numbers = [Int.min_value(), -7, -1, 0, 1, 2, Int.max_value()]
  for a in numbers {
    for b in numbers {
      expect_exact(:add(2, 0, 1), a, b, i128(a) + b)
      expect_exact(:subtract(2, 0, 1), a, b, i128(a) - b)
      expect_exact(:multiply(2, 0, 1), a, b, i128(a) * b)
      expect apply(:less(2, 0, 1), :int(a), :int(b)) == :bool(a < b)
      if b == 0 {
        expect apply(:divide(2, 0, 1), :int(a), :int(b)) fails :division_by_zero
        expect apply(:remainder(2, 0, 1), :int(a), :int(b)) fails :division_by_zero
      } else {
        expect_exact(:divide(2, 0, 1), a, b, i128(a) / b)
        expect_exact(:remainder(2, 0, 1), a, b, i128(a) % b)
      }
    }
  }
}

test "any two values can be compared and joined" {
  expect apply(:equal(2, 0, 1), Value.of_text("a"), Value.of_text("a")) == :bool(true)
  expect apply(:equal(2, 0, 1), Value.of_text("1"), :int(1)) == :bool(false)
  expect apply(:join(2, 0, 1), Value.of_text("n="), :int(-4)) == Value.of_text("n=-4")
  expect result_of([
    :text(0, "é"),
    :bool(1, true),
    :join(0, 0, 1),
    :nil(1),
    :join(0, 0, 1),
    :ret(0),
  ]) == Value.of_text("étruenil")
}

test "a value of the wrong type is a fault" {
  expect apply(:add(2, 0, 1), :int(1), :nil) fails :not_an_int(:nil)
  expect apply(:jump_if(0, 1), :int(1), :nil) fails :not_a_bool(:int(1))
  expect apply(:call(2, 0, 0), :int(1), :nil) fails :not_a_function(:int(1))
  expect apply(
    :call(2, 0, 1),
    :function(FunctionId { origin: 7, index: 0 }),
    :nil,
  ) fails :wrong_argument_count(ArgumentCount { expected: 2, given: 1 })

  expect apply(:throw(1), :nil, :int(9)) fails :thrown(:int(9))
}

test "jumps land in their own function, wherever it's installed" {
  var machine = started([:load(0, :function(1)), :int(1, 1), :int(2, 100), :call(0, 0, 2), :ret(0)])
  doubling: List<Instruction> = [
    :less(2, 0, 1),
    :jump_if(2, 3),
    :jump_unless(2, 5),
    :add(0, 0, 0),
    :jump(0),
    :ret(0),
  ]
  machine.define(second, 2, doubling)
  expect machine.run() == :returned(:int(128))
}

const triangle: List<Instruction> = [
  :int(1, 1),
  :less(2, 1, 0),
  :jump_unless(2, 7),
  :load(2, :function(0)),
  :subtract(3, 0, 1),
  :call(1, 2, 1),
  :add(0, 0, 1),
  :ret(0),
]

test "recursion can use exactly max_registers" {
  expect result_of(triangle, [:int(250)]) == :int(250 * 251 / 2)
  expect result_of(triangle, [:int(251)]) fails :stack_full
}

test "a call never sees what an earlier one left in its registers" {
  var machine = started([:load(255, :function(1)), :call(0, 255, 1), :call(0, 255, 1), :ret(0)])
  expect machine.run() == :needs_code(second)
  machine.define(second, 1, [:move(0, 1), :int(1, 5), :ret(0)])
  expect machine.run() == :returned(:nil)
}

test "every register after the arguments starts as nil, in a frame of any size" {
  arity = u8(each(0, 1, 2, 200))
  dirty = List.filled_by(256, register => Instruction.int(u8(register), 1)) + [:ret(0)]
  for last in Int(arity)..256 {
    var machine = started(dirty)
    expect machine.run() == :returned(:int(1))

    // This joins all of those registers, and the last one is the frame's last.
    joins =
      List.filled_by(last + 1 - arity, offset => Instruction.join(arity, arity, u8(last - offset)))
    machine.define(second, arity, joins[..joins.size - 1] + [:ret(arity)])
    machine.enter(second, List.filled(arity, Value.int(2)))
    expect machine.run() is :returned(answer) and "{answer}" == "nil".repeat(joins.size)
  }
}

test "a linked import reads its slot without stopping, until it's unlinked" {
  var machine = started([:store(:variable(1), 0), :load(1, :imported(7)), :ret(1)], [:int(1)])
  expect machine.run() == :needs_link(7)
  machine.link(7, :slot(bases.slot_of(1)))
  expect machine.run(is_provisional: true) == :returned(:int(1))

  machine.enter(first, [:int(2)])
  expect machine.run() == :returned(:int(2))

  machine.undo_provisional_links()
  machine.enter(first, [:int(3)])
  expect machine.run() == :needs_link(7)
}

test "a stopped call resumes after another has run on top of it" {
  var machine = started([:load(1, :variable(0)), :add(0, 0, 1), :ret(0)], [:int(40)])
  expect machine.run() == :empty_slot(0)
  code: List<Instruction> = [:int(0, 2), :store(:variable(0), 0), :ret(1)]
  machine.define(second, 0, code)
  machine.enter(second, [])
  expect machine.run() == :returned(:nil)
  expect machine.run() == :returned(:int(42))
}

test "a text of any size survives moves, slots, calls and joins" {
  content = Value.of_text("a".repeat(each(0, 1, 29, 30, 31, 300)))
  var machine = started(
    [
      :store(:variable(0), 0),
      :store(:variable(1), 0),
      :int(0, 1),
      :store(:variable(0), 0),
      :text(2, "other"),
      :store(:variable(0), 2),
      :load(2, :variable(1)),
      :load(1, :function(1)),
      :call(0, 1, 1),
      :equal(1, 0, 2),
      :join(0, 0, 1),
      :ret(0),
    ],
    [content],
  )
  machine.define(second, 1, [:text(1, ""), :join(2, 0, 1), :move(3, 2), :ret(3)])
  expect machine.run() == :returned(Value.of_text("{content}true"))
  expect machine.read(:slot(bases.slot_of(0))) == Value.of_text("other")
  expect machine.read(:slot(bases.slot_of(1))) == content
}

test "each of a call's arguments arrives in its own register" {
  arguments: List<Value> = [:int(1), Value.of_text("b"), :bool(true), Value.of_text("d"), :int(5)]
  wanted = each(0..5)
  var machine = started([:load(0, :function(1)), :call(0, 0, 5), :ret(0)], [Value.nil] + arguments)
  machine.define(second, 5, [:ret(u8(wanted))])
  expect machine.run() == :returned(arguments[wanted])
}

test "a jump after a comparison tests its own register, and the result is kept" {
  (a, b, flag) = (each(1, 2), each(1, 2), each(u8(2), 3))
  (compare, truth) = each((Instruction.less(2, 0, 1), a < b), (Instruction.equal(2, 0, 1), a == b))
  (jump, jumps_on) =
    each((Instruction.jump_if(flag, 4), true), (Instruction.jump_unless(flag, 4), false))
  code: List<Instruction> = [:bool(3, true), compare, jump, :nil(2), :ret(2)]
  is_taken = (truth or flag == 3) == jumps_on
  expect result_of(code, [:int(a), :int(b)]) == if is_taken { Value.bool(truth) } else { :nil }
}

// The code returns with this many steps, and uses them all. It's stopped with any fewer.
fn expect_steps(code: [Instruction], needed: StepCount) {
  for given in 0..=needed {
    var machine = started(code)
    machine.define(second, 0, [:ret(0)])
    machine.steps_left = given
    if given < needed {
      expect machine.run() fails :step_limit_reached
    } else {
      expect machine.run() is :returned(_)
    }

    expect machine.steps_left == 0
  }
}

test "each jump back is a step, whether or not it comes straight after its comparison" {
  gap = List.filled(each(0, 1), Instruction.nil(4))
  ending: List<Instruction> = each(
    [Instruction.less(3, 0, 2)] + gap + [:jump_if(3, 3)],
    [Instruction.equal(3, 0, 2)] + gap + [:jump_unless(3, 3)],
    [Instruction.equal(3, 0, 2)] + gap + [:jump_if(3, 7 + gap.size), :jump(3)],
  )

  counting: List<Instruction> = [:int(0, 0), :int(1, 1), :int(2, 4), :add(0, 0, 1)]
  expect_steps(counting + ending + [:ret(0)], 3)
}

test "a jump to itself is a step, and one that goes forward or isn't taken is none" {
  var machine = started(
    [:less(2, 0, 1), each(Instruction.jump(1), :jump_if(2, 1)), :ret(0)],
    [:int(0), :int(1)],
  )
  machine.steps_left = each(0, 5)
  expect machine.run() fails :step_limit_reached

  expect_steps([:jump(1), :bool(0, true), :jump_if(0, 3), :jump_unless(0, 0), :ret(0)], 0)
}

test "a jump back on something that isn't true or false gives that fault, even with no step left" {
  var machine = started([each(Instruction.jump_if(0, 0), :jump_unless(0, 0)), :ret(0)])
  machine.steps_left = 0
  expect machine.run() fails :not_a_bool(:nil)
}

test "a call is one step, even if the machine had to stop for its code" {
  code: List<Instruction> = [:load(0, :function(1)), :call(1, 0, 0), :call(1, 0, 0), :ret(1)]
  expect_steps(code, 2)

  var machine = started(code)
  machine.steps_left = 2
  expect machine.run() == :needs_code(second)
  machine.define(second, 0, [:ret(0)])
  expect machine.run() == :returned(:nil) and machine.steps_left == 0
}

// Makes, passes and overwrites texts, and stops at empty slots. It only stops at variable 1 just
// after it has made a long text.
fn random_text_code(edit rng: Rng) -> List<Instruction> {
  var code = List<Instruction>()
  for _ in 0..rng.below(12) {
    (to, source) = (u8(rng.below(5)), u8(rng.below(5)))
    match rng.below(7) {
      0 => code.push(:text(to, "a".repeat([1, 40][rng.below(2)])))
      1 => code.push([Instruction.nil(to), :int(to, 1), :equal(to, to, source)][rng.below(3)])
      2 => code.push(:move(to, source))
      3 => code.extend([:text(to, "b".repeat(40)), :join(to, to, source), :load(5, :variable(1))])
      4 => code.push(:load(to, :variable(0)))
      else => code.extend([:load(source, :function(rng.below(2))), :call(to, source, 1)])
    }
  }

  last = u8(rng.below(5))
  code + [if rng.below(8) == 0 { :throw(last) } else { :ret(last) }]
}

// The registers that keep a long text in memory, though no call in progress can read it there.
fn Machine.wasteful_registers(self) -> List<Size> {
  top = @frames.last()?.top else 0
  List.filled_by(@stack.texts.held.size, at => Size(at)).filter(at => {
    @stack.texts.held[at] is :long(_) and (at >= top or @stack.tags[at] != cells.text)
  })
}

test "a text that can't be read any more is let go, before the script makes or is given another" {
  var rng = random.new(u64(each(0..1000))), machine = started([:ret(0)])
  expect machine.run() is :returned(_)
  for function in [first, second] { machine.define(function, 1, random_text_code(edit rng)) }

  given = Value.of_text("c".repeat(40))
  machine.steps_left = 30
  machine.enter(first, [given])
  while machine.depth() > 0 {
    stop = machine.run() catch _ {
      machine.abandon_calls(rng.below(machine.depth()))
      continue
    }

    // The innermost call may have overwritten some since its last long join or call.
    :empty_slot(slot) = stop else continue
    frame = try machine.frames.last()
    expect machine.wasteful_registers().all(at => slot == 0 and frame.base <= at < frame.top)
    if machine.steps_left > 0 and rng.below(8) == 0 {
      machine.steps_left -= 1
      machine.enter(second, [given])  // As for a late module's setup.
    } else {
      machine.finish_load(if slot == 0 { given } else { :nil })
    }
  }

  expect machine.wasteful_registers().is_empty()
}

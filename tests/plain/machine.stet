// The interpreter. It knows nothing about modules: when it meets a function that isn't decoded, an
// import that isn't linked or an empty slot, it stops, and can be resumed at the same instruction.

import ../../format/code { Instruction, Register }
import ./decoder { Body }
import ../../engine/value { ArgumentCount, Fault, FunctionId, Origin, Value }

// The stack always has this many registers from a frame's base, so a Register needs no range check.
const window_size = 256

// An Instruction whose symbols and jump targets have been made absolute.
type Op =
  | nil(Register)
  | bool(Register, Bool)
  | int(Register, Int)
  | constant(Register, Size)
  | function(Register, FunctionId)
  | move(Register, Register)
  | load(Register, Size)
  | load_import(Register, Size)  // Linking replaces this with a `load` or a `function`.
  | store(Register, Size)
  | add(Register, Register, Register)
  | subtract(Register, Register, Register)
  | multiply(Register, Register, Register)
  | divide(Register, Register, Register)
  | remainder(Register, Register, Register)
  | less(Register, Register, Register)
  | equal(Register, Register, Register)
  | join(Register, Register, Register)
  | jump(Size)
  | jump_if(Register, Size)
  | jump_unless(Register, Size)
  | call(Register, Register, u8)
  | ret(Register)
  | throw(Register)
  | call_host(u8)  // With that many of the first registers. The answer goes to register 0.

// Where a module's variables and functions begin in the machine's tables.
pub data Bases { origin: Origin, slot: Size, function: Size }

pub fn Bases.function_id(self, index: Size) -> FunctionId {
  value.function_id(@origin, @function + index)
}

// What an import refers to once it's linked.
pub type Place = slot(Size) | function(FunctionId)

// Why `run` stopped. An import or a slot belongs to the module of the innermost call.
pub type Stop =
  | returned(Value)
  | needs_code(FunctionId)
  | needs_link(Size)
  | empty_slot(Size)
  | needs_host(List<Value>)

// What it takes to undo a link.
pub type Patch { position: Size, original: Op }

// A decoded function.
data Entry { start: Size, frame_size: u16, arity: u8 }

// A call in progress. Its registers are base..top, and its result goes to its caller's `result_to`,
// or out of `run` if it was started by `enter`.
data Frame { function: FunctionId, position: Size, base: Size, top: Size, result_to: Register? }

// One request's. `inner` is what the requests of its finished host calls took, at any depth.
pub type Steps { pub readonly limit: Int?, pub readonly taken: Int = 0, pub inner: Int = 0 }

pub fn Steps.new(limit: Int?) -> Steps { Steps { limit } }

fn Steps.take_one(edit self) fails Fault {
  if @limit == @taken { fail :step_limit_reached }
  @taken += 1
}

fn Steps.jump(edit self, from: Size, to: Size) -> Size fails Fault {
  if to <= from { @take_one() }
  to
}

pub type Machine {
  max_registers: Size,
  max_text_size: Size,
  pub readonly origin: Origin,
  ops: List<Op> = [],
  constants: List<Value> = [],
  entries: List<Entry?> = [],
  slots: List<Value?> = [],
  registers: List<Value> = [],
  frames: List<Frame> = [],
}

pub fn Machine.new(max_registers: Size, max_text_size: Size) -> Machine {
  Machine { max_registers, max_text_size, origin: Random.below(Int.max_value()) }
}

// Makes room for a module, with empty slots and no code.
pub fn Machine.reserve(edit self, slots: Size, functions: Size) -> Bases {
  bases = Bases { origin: @origin, slot: @slots.size, function: @entries.size }
  @slots.grow_by(slots, none)
  @entries.grow_by(functions, none)
  bases
}

pub fn Machine.read(self, place: Place) -> Value? {
  match place {
    :slot(slot) => @slots[slot]
    :function(function) => Value.function(function)
  }
}

pub fn Machine.has_code(self, function: FunctionId) -> Bool {
  @entries[value.index_of(function)] is not none
}

pub fn Machine.install(edit self, function: FunctionId, body: Body, bases: Bases) {
  start = @ops.size
  var frame_size = max(Int(body.arity), 1)
  for instruction in body.code {
    frame_size = max(frame_size, highest_register(instruction) + 1)
    @ops.push(lower(instruction, start, bases, edit @constants))
  }

  @entries[value.index_of(function)] = Entry {
    start,
    frame_size: u16(frame_size),
    arity: body.arity,
  }
}

pub fn Machine.install_host(edit self, function: FunctionId, arity: u8) {
  @entries[value.index_of(function)] = Entry { start: @ops.size, frame_size: max(arity, 1), arity }
  @ops.extend([:call_host(arity), :ret(0)])
}

// Goes on from `needs_host`.
pub fn Machine.answer(edit self, answer: Value) {
  edit frame = @frames[@frames.size - 1]
  @registers[frame.base] = answer
  frame.position += 1
}

pub fn Machine.store(edit self, slot: Size, given: Value) { @slots[slot] = given }

// Makes each later call of the function stop with `needs_code`.
pub fn Machine.uninstall(edit self, function: FunctionId) {
  @entries[value.index_of(function)] = none
}

// Rewrites the instruction that stopped with `needs_link`.
pub fn Machine.link(edit self, place: Place) -> Patch {
  position = @frames[@frames.size - 1].position
  original = @ops[position]
  :load_import(to, _) = original else panic("the machine has stopped at an import")
  @ops[position] = match place {
    :slot(slot) => :load(to, slot)
    :function(function) => :function(to, function)
  }

  Patch { position, original }
}

pub fn Machine.unlink(edit self, patch: Patch) { @ops[patch.position] = patch.original }

pub fn Machine.depth(self) -> Size { @frames.size }

// The function of a call in progress, where the outermost is at depth 0.
pub fn Machine.function_at(self, depth: Int) -> FunctionId { @frames[depth].function }

pub fn Machine.abandon_calls(edit self, kept: Size) { @frames.truncate(kept) }

// Starts a call on top of any that are stopped. `run` stops again when this one returns.
pub fn Machine.enter(edit self, function: FunctionId, arguments: [Value]) fails Fault {
  entry =
    @entries[value.index_of(function)] else panic("a function is installed before it's entered")
  base = @frames.last()?.top else 0
  @push_frame(function, entry, arguments.size, base, none)
  for offset, argument in arguments { @registers[base + offset] = argument }
}

// Leaves the arguments' registers for the caller to fill.
inline fn Machine.push_frame(
  edit self,
  function: FunctionId,
  entry: Entry,
  given: Int,
  base: Size,
  result_to: Register?,
) fails Fault {
  if given != entry.arity {
    fail :wrong_argument_count(ArgumentCount { expected: entry.arity, given })
  }

  top = base + entry.frame_size
  if top > @max_registers { fail :stack_full }
  if top + window_size > @registers.size { @registers.grow_to(top + window_size, :nil) }
  for edit register in @registers[base + given..top] { register = :nil }
  @frames.push(Frame { function, position: entry.start, base, top, result_to })
}

pub fn Machine.run(edit self, edit steps: Steps) -> Stop fails Fault {
  loop {
    edit frame = @frames[@frames.size - 1]
    base = frame.base
    frame.position = run_frame(
      @ops,
      frame.position,
      @constants,
      @max_text_size,
      edit @slots,
      edit @registers[base..base + window_size],
      edit steps,
    )

    match @ops[frame.position] {
      :call(to, callee, count) => {
        steps.take_one()
        :function(function) =
          @registers[base + callee] else fail :not_a_function(@registers[base + callee])

        entry = @entries[value.index_of(function)] else {
          steps.taken -= 1  // It's taken again when there's code.
          return :needs_code(function)
        }

        frame.position += 1
        top = frame.top
        @push_frame(function, entry, count, top, to)
        for offset in 0..Int(count) {
          @registers[top + offset] = @registers[base + callee + 1 + offset]
        }
      }
      :ret(source) => {
        result_to = frame.result_to
        answer = replace(edit @registers[base + source], :nil)
        @frames.truncate(@frames.size - 1)
        to = result_to else return :returned(answer)
        @registers[@frames[@frames.size - 1].base + to] = answer
      }
      :load_import(_, index) => return :needs_link(index)
      :load(_, slot) => return :empty_slot(slot)
      :call_host(count) => return :needs_host(copy @registers[base..base + count])
      else => panic("run_frame runs every other instruction")
    }
  }
}

// The hot loop. Returns the position of the first instruction that needs more than one frame's
// registers and the slots.
inline fn run_frame(
  ops: [Op],
  start: Size,
  constants: [Value],
  max_text_size: Size,
  edit slots: [Value?],
  edit registers: [Value],
  edit steps: Steps,
) -> Size fails Fault {
  require registers.size == window_size

  var next = start
  loop {
    position = next
    op = ops[position]
    next += 1
    match op {
      :nil(to) => registers[to] = :nil
      :bool(to, truth) => registers[to] = :bool(truth)
      :int(to, number) => registers[to] = :int(number)
      :constant(to, index) => registers[to] = constants[index]
      :function(to, function) => registers[to] = :function(function)
      :move(to, source) => registers[to] = registers[source]
      :load(to, slot) => registers[to] = slots[slot] else return position
      :store(source, slot) => slots[slot] = registers[source]
      :add(to, a, b) => registers[to] = checked(int(registers[a]).checked_add(int(registers[b])))
      :subtract(to, a, b) =>
        registers[to] = checked(int(registers[a]).checked_sub(int(registers[b])))
      :multiply(to, a, b) =>
        registers[to] = checked(int(registers[a]).checked_mul(int(registers[b])))
      :divide(to, a, b) => registers[to] = quotient(int(registers[a]), int(registers[b]))
      :remainder(to, a, b) => registers[to] = remainder(int(registers[a]), int(registers[b]))
      :less(to, a, b) => registers[to] = :bool(int(registers[a]) < int(registers[b]))
      :equal(to, a, b) => registers[to] = :bool(registers[a] == registers[b])
      :join(to, a, b) => registers[to] = joined(registers[a], registers[b], max_text_size)
      :jump(target) => next = steps.jump(position, target)
      :jump_if(flag, target) => if is_true(registers[flag]) { next = steps.jump(position, target) }
      :jump_unless(flag, target) => if not is_true(registers[flag]) {
        next = steps.jump(position, target)
      }
      :throw(source) => fail :thrown(registers[source])
      :call(_, _, _) | :ret(_) | :load_import(_, _) | :call_host(_) => return position
    }
  }
}

inline fn int(value: Value) -> Int fails Fault {
  :int(number) = value else fail :not_an_int(value)
  number
}

inline fn is_true(value: Value) -> Bool fails Fault {
  :bool(truth) = value else fail :not_a_bool(value)
  truth
}

inline fn checked(number: Int?) -> Value fails Fault { :int(number else fail :overflow) }

fn quotient(a: Int, b: Int) -> Value fails Fault {
  if b == 0 { fail :division_by_zero }
  checked(a.checked_div(b))
}

fn remainder(a: Int, b: Int) -> Value fails Fault {
  if b == 0 { fail :division_by_zero }
  :int(if b == -1 { 0 } else { a % b })  // The lowest Int can't be divided by -1.
}

fn joined(a: Value, b: Value, max_size: Size) -> Value fails Fault {
  both = "{a}{b}"
  if both.size > max_size { fail :text_too_long }
  Value.of_text(both)
}

fn lower(instruction: Instruction, start: Size, bases: Bases, edit constants: List<Value>) -> Op {
  match instruction {
    :nil(to) => :nil(to)
    :bool(to, truth) => :bool(to, truth)
    :int(to, number) => :int(to, number)
    :text(to, text) => {
      constants.push(Value.of_text(text))
      :constant(to, constants.size - 1)
    }
    :move(to, source) => :move(to, source)
    :load(to, :variable(index)) => :load(to, bases.slot + index)
    :load(to, :function(index)) => :function(to, bases.function_id(index))
    :load(to, :imported(index)) => :load_import(to, index)
    :store(:variable(index), source) => :store(source, bases.slot + index)
    :store(_, _) => panic("decoded code only stores into variables")
    :add(to, a, b) => :add(to, a, b)
    :subtract(to, a, b) => :subtract(to, a, b)
    :multiply(to, a, b) => :multiply(to, a, b)
    :divide(to, a, b) => :divide(to, a, b)
    :remainder(to, a, b) => :remainder(to, a, b)
    :less(to, a, b) => :less(to, a, b)
    :equal(to, a, b) => :equal(to, a, b)
    :join(to, a, b) => :join(to, a, b)
    :jump(target) => :jump(start + target)
    :jump_if(flag, target) => :jump_if(flag, start + target)
    :jump_unless(flag, target) => :jump_unless(flag, start + target)
    :call(to, callee, count) => :call(to, callee, count)
    :ret(source) => :ret(source)
    :throw(source) => :throw(source)
  }
}

fn highest_register(instruction: Instruction) -> Int {
  match instruction {
    :jump(_) => 0
    :nil(a) | :bool(a, _) | :int(a, _) | :text(a, _) | :load(a, _) | :store(_, a) => a
    :jump_if(a, _) | :jump_unless(a, _) | :ret(a) | :throw(a) => a
    :move(a, b) => max(a, b)
    :add(a, b, c) | :subtract(a, b, c) | :multiply(a, b, c) | :divide(a, b, c) => max(a, max(b, c))
    :remainder(a, b, c) | :less(a, b, c) | :equal(a, b, c) | :join(a, b, c) => max(a, max(b, c))
    :call(to, callee, count) => max(Int(to), Int(callee) + count)
  }
}

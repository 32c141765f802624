// The interpreter. It knows nothing about modules: when it meets a function that isn't decoded, an
// import that isn't linked or an empty slot, it stops, and can be resumed at the same instruction.

import arrays
import ../format/code { Register }
import ../format/wire { Defect, Scope }
import ./ops { Bases, Code }
import ./value { ArgumentCount, Fault, FunctionId, Value }

// The stack always has this many registers from a frame's base, so a Register needs no range check.
const window_size = 256

// What an import refers to once it's linked.
pub type Place = slot(Size) | function(FunctionId)

// Why `run` stopped. An import or a slot belongs to the module of the innermost call.
pub type Stop = returned(Value) | needs_code(FunctionId) | needs_link(Size) | empty_slot(Size)

// What it takes to undo a link.
pub type Patch { position: Size, original: u64 }

// A call in progress. Its registers are base..top, and its result goes to its caller's `result_to`,
// or out of `run` if it was started by `enter`.
data Frame { function: FunctionId, position: Size, base: Size, top: Size, result_to: Register? }

pub type Machine {
  max_registers: Size,
  code: Code = Code(),
  entries: List<Size?> = [],  // Where each function's header is, once it's decoded.
  slots: List<Value?> = [],
  registers: List<Value> = [],
  frames: List<Frame> = [],
}

pub fn Machine.new(max_registers: Size) -> Machine { Machine { max_registers } }

// Makes room for a module, with empty slots and no code.
pub fn Machine.reserve(edit self, slots: Size, functions: Size) -> Bases {
  bases = Bases { slot: @slots.size, function: @entries.size }
  @slots.grow_by(slots, none)
  @entries.grow_by(functions, none)
  bases
}

pub fn Machine.read(self, place: Place) -> Value? {
  match place {
    :slot(slot) => @slots[slot]
    :function(function) => Value.function(function)
  }
}

pub fn Machine.has_code(self, function: FunctionId) -> Bool { @entries[function.index] is not none }

pub fn Machine.install(edit self, function: FunctionId, body: [u8], scope: Scope, bases: Bases)
    fails Defect {
  @entries[function.index] = @code.append(body, scope, bases)
}

// Makes each later call of the function stop with `needs_code`.
pub fn Machine.uninstall(edit self, function: FunctionId) { @entries[function.index] = none }

// Rewrites the instruction that stopped with `needs_link`.
pub fn Machine.link(edit self, place: Place) -> Patch {
  position = @frames[@frames.size - 1].position
  original = @code.bytes.load_le64(position)
  if u8.wrap(original) != ops.load_import { panic("the machine has stopped at an import") }
  to = u8.wrap(original >> 8)
  @code.bytes.store_le64(position, match place {
    :slot(slot) => ops.with_operand(ops.load, to, slot)
    :function(function) => ops.with_operand(ops.load_function, to, function.index)
  })

  Patch { position, original }
}

pub fn Machine.unlink(edit self, patch: Patch) {
  @code.bytes.store_le64(patch.position, patch.original)
}

pub fn Machine.depth(self) -> Size { @frames.size }

// The function of a call in progress, where the outermost is at depth 0.
pub fn Machine.function_at(self, depth: Int) -> FunctionId { @frames[depth].function }

pub fn Machine.abandon_calls(edit self) { @frames.clear() }

// Starts a call on top of any that are stopped. `run` stops again when this one returns.
pub fn Machine.enter(edit self, function: FunctionId, arguments: [Value]) fails Fault {
  entry = @entries[function.index] else panic("a function is installed before it's entered")
  base = @frames.last()?.top else 0
  @push_frame(function, entry, arguments.size, base, none)
  for offset, argument in arguments { @registers[base + offset] = argument }
}

// Leaves the arguments' registers for the caller to fill.
inline fn Machine.push_frame(
  edit self,
  function: FunctionId,
  entry: Size,
  given: Int,
  base: Size,
  result_to: Register?,
) fails Fault {
  arity = @code.bytes[entry]
  if given != arity {
    fail :wrong_argument_count(ArgumentCount { expected: arity, given })
  }

  top = base + @code.bytes.load_le16(entry + 1)
  if top > @max_registers { fail :stack_full }
  if top + window_size > @registers.size { @registers.grow_to(top + window_size, :nil) }
  for edit register in @registers[base + given..top] { register = :nil }
  @frames.push(Frame { function, position: entry + ops.header_size, base, top, result_to })
}

pub fn Machine.run(edit self) -> Stop fails Fault {
  loop {
    edit frame = @frames[@frames.size - 1]
    base = frame.base
    frame.position = run_frame(
      @code.bytes,
      frame.position,
      @code.long_texts,
      edit @slots,
      edit @registers[base..base + window_size],
    )

    word = @code.bytes.load_le64(frame.position)
    match u8.wrap(word) {
      ops.call => {
        (to, callee, count) = (u8.wrap(word >> 8), u8.wrap(word >> 16), u8.wrap(word >> 24))
        :function(function) =
          @registers[base + callee] else fail :not_a_function(@registers[base + callee])

        entry = @entries[function.index] else return :needs_code(function)
        frame.position += 4
        top = frame.top
        @push_frame(function, entry, count, top, to)
        for offset in 0..Int(count) {
          @registers[top + offset] = @registers[base + callee + 1 + offset]
        }
      }
      ops.ret => {
        result_to = frame.result_to
        answer = replace(edit @registers[base + u8.wrap(word >> 8)], :nil)
        @frames.truncate(@frames.size - 1)
        to = result_to else return :returned(answer)
        @registers[@frames[@frames.size - 1].base + to] = answer
      }
      ops.load_import => return :needs_link(ops.operand(word))
      ops.load => return :empty_slot(ops.operand(word))
      else => panic("run_frame runs every other instruction")
    }
  }
}

// The hot loop. Returns the position of the first instruction that needs more than one frame's
// registers and the slots.
inline fn run_frame(
  code: [u8],
  start: Size,
  long_texts: [Frozen<Text>],
  edit slots: [Value?],
  edit registers: [Value],
) -> Size fails Fault {
  require registers.size == window_size

  var next = start
  loop {
    position = next
    word = code.load_le64(position)
    (to, a, b) = (u8.wrap(word >> 8), u8.wrap(word >> 16), u8.wrap(word >> 24))
    next += sizes[u8.wrap(word)]
    match u8.wrap(word) {
      ops.nil => registers[to] = :nil
      ops.false_ => registers[to] = :bool(false)
      ops.true_ => registers[to] = :bool(true)
      ops.int => registers[to] = :int(i32.wrap(word >> 16))
      ops.wide_int => registers[to] = :int(Int.wrap(code.load_le64(position + 2)))
      ops.text => {
        registers[to] = Value.of_text(code[next..next + a].utf8() else panic("texts are checked"))
        next += a
      }
      ops.long_text => registers[to] = :text(long_texts[ops.operand(word)])
      ops.load_function => registers[to] = :function(FunctionId { index: ops.operand(word) })
      ops.move => registers[to] = registers[a]
      ops.load => registers[to] = slots[ops.operand(word)] else return position
      ops.store => slots[ops.operand(word)] = registers[to]
      ops.add => registers[to] = checked(int(registers[a]).checked_add(int(registers[b])))
      ops.subtract => registers[to] = checked(int(registers[a]).checked_sub(int(registers[b])))
      ops.multiply => registers[to] = checked(int(registers[a]).checked_mul(int(registers[b])))
      ops.divide => registers[to] = quotient(int(registers[a]), int(registers[b]))
      ops.remainder => registers[to] = remainder(int(registers[a]), int(registers[b]))
      ops.less => registers[to] = :bool(int(registers[a]) < int(registers[b]))
      ops.equal => registers[to] = :bool(registers[a] == registers[b])
      ops.join => registers[to] = joined(registers[a], registers[b])
      ops.jump => next = ops.operand(word)
      ops.jump_if => if is_true(registers[to]) { next = ops.operand(word) }
      ops.jump_unless => if not is_true(registers[to]) { next = ops.operand(word) }
      ops.throw => fail :thrown(registers[to])
      else => return position
    }
  }
}

const sizes: [u8; 256] = arrays.filled_by(opcode => match u8(opcode) {
  ops.nil | ops.false_ | ops.true_ => 2
  ops.move | ops.text => 3
  ops.add..=ops.join => 4
  ops.int => 6
  ops.wide_int => 10
  else => 8
})

inline fn int(value: Value) -> Int fails Fault {
  :int(number) = value else fail :not_an_int(value)
  number
}

inline fn is_true(value: Value) -> Bool fails Fault {
  :bool(truth) = value else fail :not_a_bool(value)
  truth
}

inline fn checked(number: Int?) -> Value fails Fault { :int(number else fail :overflow) }

fn quotient(a: Int, b: Int) -> Value fails Fault {
  if b == 0 { fail :division_by_zero }
  checked(a.checked_div(b))
}

fn remainder(a: Int, b: Int) -> Value fails Fault {
  if b == 0 { fail :division_by_zero }
  :int(if b == -1 { 0 } else { a % b })  // The lowest Int can't be divided by -1.
}

fn joined(a: Value, b: Value) -> Value { Value.of_text("{a}{b}") }

// The instruction set, and a function's body as bytes.

import cursor { Cursor }
import leb128
import ./wire { Defect, Scope, Symbol }

// Each call has its own registers. The arguments are in the first ones, and the rest start as nil.
pub type Register = u8

// An instruction that writes somewhere names that place first. A jump's target is the position of
// an instruction in the same function.
pub type Instruction =
  | nil(Register)
  | bool(Register, Bool)
  | int(Register, Int)
  | text(Register, Text)
  | move(Register, Register)
  | load(Register, Symbol)
  | store(Symbol, Register)  // Only the module's own variables can be stored into.
  | add(Register, Register, Register)
  | subtract(Register, Register, Register)
  | multiply(Register, Register, Register)
  | divide(Register, Register, Register)
  | remainder(Register, Register, Register)
  | less(Register, Register, Register)
  | equal(Register, Register, Register)
  | join(Register, Register, Register)
  | jump(Size)
  | jump_if(Register, Size)
  | jump_unless(Register, Size)
  | call(Register, Register, u8)  // That many arguments follow the function's register.
  | ret(Register)                 // Returns from the function.
  | throw(Register)

pub data Body { arity: u8, code: List<Instruction> }

pub fn encode(arity: u8, code: [Instruction]) -> List<u8> {
  var out: List<u8> = [arity]
  for instruction in code { put_instruction(edit out, instruction) }
  out
}

// Decodes and checks a body, so that the interpreter can trust it.
pub fn decode(bytes: [u8], scope: Scope) -> Body fails Defect {
  claim never panics
  claim if succeeds { result.code.last() is some(:ret(_) | :throw(_) | :jump(_)) }
  claim if succeeds {
    every instruction in result.code { stays_inside(instruction, scope) }
  }

  claim if succeeds {
    every instruction in result.code { jumps_below(instruction, result.code.size) }
  }

  arity = bytes.first() else fail :truncated
  var input = cursor.new(bytes[1..]), code = List<Instruction>()
  while not input.is_at_end() {
    next = read_instruction(edit input, scope) catch cursor.Error(e) { fail wire.defect_of(e) }
    code.push(next)
  }

  if code.last() is not some(:ret(_) | :throw(_) | :jump(_)) { fail :runs_past_end }
  if code.any(instruction => instruction.target() is some(target) and target >= code.size) {
    fail :jump_out_of_range
  }

  Body { arity, code }
}

// Code reads only what its module declares, and writes only its module's own variables.
spec fn stays_inside(instruction: Instruction, scope: Scope) -> Bool {
  match instruction {
    :load(_, :variable(index)) | :store(:variable(index), _) => index < scope.variables
    :load(_, :function(index)) => index < scope.functions
    :load(_, :imported(index)) => index < scope.imports
    :store(_, _) => false
    else => true
  }
}

spec fn jumps_below(instruction: Instruction, end: Int) -> Bool {
  match instruction {
    :jump(target) | :jump_if(_, target) | :jump_unless(_, target) => target < end
    else => true
  }
}

fn Instruction.target(self) -> Size? {
  match self {
    :jump(target) | :jump_if(_, target) | :jump_unless(_, target) => target
    else => none
  }
}

fn put_instruction(edit out: List<u8>, instruction: Instruction) {
  match instruction {
    :nil(to) => out.extend([0, to])
    :bool(to, truth) => out.extend([if truth { 2 } else { 1 }, to])
    :int(to, number) => {
      out.extend([3, to])
      leb128.put_zigzag(edit out, number)
    }
    :text(to, text) => {
      out.extend([4, to])
      cursor.put_length_prefixed(edit out, text)
    }
    :move(to, source) => out.extend([5, to, source])
    :load(to, symbol) => {
      out.extend([6, to])
      wire.put_symbol(edit out, symbol)
    }
    :store(symbol, source) => {
      out.extend([7, source])
      wire.put_symbol(edit out, symbol)
    }
    :add(to, a, b) => out.extend([8, to, a, b])
    :subtract(to, a, b) => out.extend([9, to, a, b])
    :multiply(to, a, b) => out.extend([10, to, a, b])
    :divide(to, a, b) => out.extend([11, to, a, b])
    :remainder(to, a, b) => out.extend([12, to, a, b])
    :less(to, a, b) => out.extend([13, to, a, b])
    :equal(to, a, b) => out.extend([14, to, a, b])
    :join(to, a, b) => out.extend([15, to, a, b])
    :jump(target) => {
      out.push(16)
      leb128.put(edit out, u64(target))
    }
    :jump_if(flag, target) => {
      out.extend([17, flag])
      leb128.put(edit out, u64(target))
    }
    :jump_unless(flag, target) => {
      out.extend([18, flag])
      leb128.put(edit out, u64(target))
    }
    :call(to, callee, count) => out.extend([19, to, callee, count])
    :ret(source) => out.extend([20, source])
    :throw(source) => out.extend([21, source])
  }
}

fn read_instruction(edit input: Cursor, scope: Scope) -> Instruction {
  claim if succeeds { stays_inside(result, scope) }

  match input.u8() {
    0 => :nil(input.u8())
    1 => :bool(input.u8(), false)
    2 => :bool(input.u8(), true)
    3 => :int(input.u8(), input.zigzag_varint())
    4 => :text(input.u8(), input.length_prefixed().utf8() else fail Defect.invalid_text)
    5 => :move(input.u8(), input.u8())
    6 => :load(input.u8(), wire.read_symbol(edit input, scope))
    7 => {
      source = input.u8()
      symbol = wire.read_symbol(edit input, scope)
      if symbol is not :variable(_) { fail Defect.read_only_symbol }
      :store(symbol, source)
    }
    8 => :add(input.u8(), input.u8(), input.u8())
    9 => :subtract(input.u8(), input.u8(), input.u8())
    10 => :multiply(input.u8(), input.u8(), input.u8())
    11 => :divide(input.u8(), input.u8(), input.u8())
    12 => :remainder(input.u8(), input.u8(), input.u8())
    13 => :less(input.u8(), input.u8(), input.u8())
    14 => :equal(input.u8(), input.u8(), input.u8())
    15 => :join(input.u8(), input.u8(), input.u8())
    16 => :jump(input.varint_size())
    17 => :jump_if(input.u8(), input.varint_size())
    18 => :jump_unless(input.u8(), input.varint_size())
    19 => :call(input.u8(), input.u8(), input.u8())
    20 => :ret(input.u8())
    21 => :throw(input.u8())
    else => fail Defect.unknown_opcode
  }
}

// Decodes a function's body as a list of instructions.

import cursor { Cursor }
import ../../format/code { Instruction }
import ../../format/wire { Defect, Scope, Symbol }

pub data Body { arity: u8, code: List<Instruction> }

// Decodes and checks a body, so that the interpreter can trust it.
pub fn decode(bytes: [u8], scope: Scope) -> Body fails Defect {
  claim never panics
  claim if succeeds { result.code.last() is some(:ret(_) | :throw(_) | :jump(_)) }
  claim if succeeds {
    every instruction in result.code { stays_inside(instruction, scope) }
  }

  claim if succeeds {
    every instruction in result.code { jumps_below(instruction, result.code.size) }
  }

  arity = bytes.first() else fail :truncated
  var input = cursor.new(bytes[1..]), code = List<Instruction>()
  while not input.is_at_end() {
    next = read_instruction(edit input, scope) catch cursor.Error(e) { fail wire.defect_of(e) }
    code.push(next)
  }

  if code.last() is not some(:ret(_) | :throw(_) | :jump(_)) { fail :runs_past_end }
  if code.any(instruction => target_of(instruction) is some(target) and target >= code.size) {
    fail :jump_out_of_range
  }

  Body { arity, code }
}

// Code reads only what its module declares, and writes only its module's own variables.
spec fn stays_inside(instruction: Instruction, scope: Scope) -> Bool {
  match instruction {
    :load(_, :variable(index)) | :store(:variable(index), _) => index < scope.variables
    :load(_, :function(index)) => index < scope.functions
    :load(_, :imported(index)) => index < scope.imports
    :store(_, _) => false
    else => true
  }
}

spec fn jumps_below(instruction: Instruction, end: Int) -> Bool {
  match instruction {
    :jump(target) | :jump_if(_, target) | :jump_unless(_, target) => target < end
    else => true
  }
}

fn target_of(instruction: Instruction) -> Size? {
  match instruction {
    :jump(target) | :jump_if(_, target) | :jump_unless(_, target) => target
    else => none
  }
}

fn read_instruction(edit input: Cursor, scope: Scope) -> Instruction {
  claim if succeeds { stays_inside(result, scope) }

  match input.u8() {
    0 => :nil(input.u8())
    1 => :bool(input.u8(), false)
    2 => :bool(input.u8(), true)
    3 => :int(input.u8(), input.zigzag_varint())
    4 => :text(input.u8(), input.length_prefixed().utf8() else fail Defect.invalid_text)
    5 => :move(input.u8(), input.u8())
    6 => :load(input.u8(), read_symbol(edit input, scope))
    7 => {
      source = input.u8()
      symbol = read_symbol(edit input, scope)
      if symbol is not :variable(_) { fail Defect.read_only_symbol }
      :store(symbol, source)
    }
    8 => :add(input.u8(), input.u8(), input.u8())
    9 => :subtract(input.u8(), input.u8(), input.u8())
    10 => :multiply(input.u8(), input.u8(), input.u8())
    11 => :divide(input.u8(), input.u8(), input.u8())
    12 => :remainder(input.u8(), input.u8(), input.u8())
    13 => :less(input.u8(), input.u8(), input.u8())
    14 => :equal(input.u8(), input.u8(), input.u8())
    15 => :join(input.u8(), input.u8(), input.u8())
    16 => :jump(input.varint_size())
    17 => :jump_if(input.u8(), input.varint_size())
    18 => :jump_unless(input.u8(), input.varint_size())
    19 => :call(input.u8(), input.u8(), input.u8())
    20 => :ret(input.u8())
    21 => :throw(input.u8())
    else => fail Defect.unknown_opcode
  }
}

pub fn read_symbol(edit input: Cursor, scope: Scope) -> Symbol {
  claim if succeeds { declares(scope, result) }

  number = input.varint()
  index = Size.of(Int(number / 4)) else fail Defect.unknown_symbol
  symbol: Symbol = match number % 4 {
    0 => :variable(index)
    1 => :function(index)
    2 => :imported(index)
    else => fail Defect.unknown_symbol
  }

  if not declares(scope, symbol) { fail Defect.unknown_symbol }
  symbol
}

fn declares(scope: Scope, symbol: Symbol) -> Bool {
  match symbol {
    :variable(index) => index < scope.variables
    :function(index) => index < scope.functions
    :imported(index) => index < scope.imports
  }
}

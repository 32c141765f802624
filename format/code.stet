// The instruction set, and a function's body as bytes. engine/ops.stet reads them.

import cursor
import leb128
import ./wire { Symbol }

// Each call has its own registers. The arguments are in the first ones, and the rest start as nil.
pub type Register = u8

// An instruction that writes somewhere names that place first. A jump's target is the position of
// an instruction in the same function.
pub type Instruction =
  | nil(Register)
  | bool(Register, Bool)
  | int(Register, Int)
  | text(Register, Text)
  | move(Register, Register)
  | load(Register, Symbol)
  | store(Symbol, Register)  // Only the module's own variables can be stored into.
  | add(Register, Register, Register)
  | subtract(Register, Register, Register)
  | multiply(Register, Register, Register)
  | divide(Register, Register, Register)
  | remainder(Register, Register, Register)
  | less(Register, Register, Register)
  | equal(Register, Register, Register)
  | join(Register, Register, Register)
  | jump(Size)
  | jump_if(Register, Size)
  | jump_unless(Register, Size)
  | call(Register, Register, u8)  // That many arguments follow the function's register.
  | ret(Register)                 // Returns from the function.
  | throw(Register)

pub fn encode(arity: u8, code: [Instruction]) -> List<u8> {
  var out: List<u8> = [arity]
  for instruction in code { put_instruction(edit out, instruction) }
  out
}

fn put_instruction(edit out: List<u8>, instruction: Instruction) {
  match instruction {
    :nil(to) => out.extend([0, to])
    :bool(to, truth) => out.extend([if truth { 2 } else { 1 }, to])
    :int(to, number) => {
      out.extend([3, to])
      leb128.put_zigzag(edit out, number)
    }
    :text(to, text) => {
      out.extend([4, to])
      cursor.put_length_prefixed(edit out, text)
    }
    :move(to, source) => out.extend([5, to, source])
    :load(to, symbol) => {
      out.extend([6, to])
      wire.put_symbol(edit out, symbol)
    }
    :store(symbol, source) => {
      out.extend([7, source])
      wire.put_symbol(edit out, symbol)
    }
    :add(to, a, b) => out.extend([8, to, a, b])
    :subtract(to, a, b) => out.extend([9, to, a, b])
    :multiply(to, a, b) => out.extend([10, to, a, b])
    :divide(to, a, b) => out.extend([11, to, a, b])
    :remainder(to, a, b) => out.extend([12, to, a, b])
    :less(to, a, b) => out.extend([13, to, a, b])
    :equal(to, a, b) => out.extend([14, to, a, b])
    :join(to, a, b) => out.extend([15, to, a, b])
    :jump(target) => {
      out.push(16)
      leb128.put(edit out, u64(target))
    }
    :jump_if(flag, target) => {
      out.extend([17, flag])
      leb128.put(edit out, u64(target))
    }
    :jump_unless(flag, target) => {
      out.extend([18, flag])
      leb128.put(edit out, u64(target))
    }
    :call(to, callee, count) => out.extend([19, to, callee, count])
    :ret(source) => out.extend([20, source])
    :throw(source) => out.extend([21, source])
  }
}

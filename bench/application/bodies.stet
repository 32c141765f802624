// Makes up functions that loop, branch, call and use variables, and that never fail.

import lazylink { Instruction, Symbol }
import random { Rng }

// A module's last variable holds a text, and the others hold numbers.
pub const variable_count = 5

// `index` is the function's position in its own module, which decides its arity and its level.
pub data Callee { symbol: Symbol, index: Int }

pub data Symbols {
  functions: List<Callee> = [],
  imported_functions: List<Callee> = [],
  imported_variables: List<Symbol> = [],
}

// Registers 0 to 3 stay below the modulus, so the sums and products in 4 and 5 can't overflow.
const modulus: u8 = 6
const counter: u8 = 7
const limit: u8 = 8
const scratch: u8 = 9

pub fn arity(index: Int) -> u8 { u8(1 + index % 2) }

// A function only calls those of a lower level, so there's no recursion.
fn level(index: Int) -> Int { index % 3 }

pub fn setup(edit rng: Rng, symbols: Symbols) -> List<Instruction> {
  var code = List<Instruction>()
  for index in 0..variable_count - 1 {
    if rng.below(16) == 0 and rng.choice(symbols.imported_variables) is some(symbol) {
      code.push(:load(0, symbol))
    } else {
      code.push(:int(0, rng.below(1000)))
    }

    code.push(:store(:variable(index), 0))
  }

  code + [:text(0, "untitled"), :store(:variable(variable_count - 1), 0), :ret(0)]
}

pub fn function(edit rng: Rng, index: Int, symbols: Symbols) -> List<Instruction> {
  size = 10 + rng.below(68)
  var code: List<Instruction> = [:int(modulus, 1009 + rng.below(60_000))]
  for register in arity(index)..6 { code.push(:int(register, rng.below(100))) }
  while code.size < size - 1 {
    if size - code.size > 14 and rng.below(12) == 0 {
      add_loop(edit code, edit rng, index, symbols)
    } else {
      add_statement(edit code, edit rng, index, symbols)
    }
  }

  code + [:ret(small(edit rng))]
}

fn small(edit rng: Rng) -> u8 { u8(rng.below(4)) }

fn add_loop(edit code: List<Instruction>, edit rng: Rng, index: Int, symbols: Symbols) {
  code.extend([:int(counter, 0), :int(limit, 2 + rng.below(11))])
  top = code.size
  end = top + 2 + rng.below(5)
  while code.size < end { add_statement(edit code, edit rng, index, symbols) }
  code.extend([
    :int(scratch, 1),
    :add(counter, counter, scratch),
    :less(scratch, counter, limit),
    :jump_if(scratch, top),
  ])
}

fn add_statement(edit code: List<Instruction>, edit rng: Rng, index: Int, symbols: Symbols) {
  (a, b, wide) = (small(edit rng), small(edit rng), u8(4 + rng.below(2)))
  variable: Symbol = :variable(rng.below(variable_count - 1))
  match rng.below(40) {
    0..=5 => code.push(:add(wide, wide, a))
    6..=8 => code.push(:subtract(wide, a, b))
    9..=11 => code.push(:multiply(wide, a, b))
    12..=15 => code.push(:remainder(a, wide, modulus))
    16 => code.push(:divide(wide, wide, modulus))
    17..=18 => code.push(:int(a, rng.below(1000)))
    19..=21 => code.push(:move(a, b))
    22..=24 => code.push(:load(a, variable))
    25..=28 => code.push(:load(a, rng.choice(symbols.imported_variables) else variable))
    29..=31 => code.push(:store(variable, a))
    32..=33 =>
      code.extend([:less(scratch, a, b), :jump_unless(scratch, code.size + 3), :move(a, b)])
    34 => code.extend([:equal(scratch, a, b), :jump_if(scratch, code.size + 3), :add(wide, a, b)])
    35 => code.extend([
      :text(scratch, "item number "),
      :join(scratch, scratch, a),
      :store(:variable(variable_count - 1), scratch),
    ])
    else => {
      callees = if rng.below(3) == 0 {
        symbols.functions[..]
      } else {
        symbols.imported_functions[..]
      }

      callee = rng.choice(callees.filter(other => level(other.index) < level(index))) else return
      code.extend([:load(scratch, callee.symbol), :move(scratch + 1, a)])
      if arity(callee.index) == 2 { code.push(:move(scratch + 2, b)) }
      code.push(:call(a, scratch, arity(callee.index)))
    }
  }
}

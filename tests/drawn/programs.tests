// Random programs that use every instruction and every way of exporting a name.

import lazylink { Instruction, ModuleBuilder, Symbol }
import random { Rng }

// Module number m is called `module_name(m)`, and has as many variables as functions.
const member_count = 3

pub data Shape {
  module_count: Size,
  name_count: Size,
  is_tree: Bool,
  calls_host: Bool = false,
  has_loops: Bool = false,
}

pub fn random_shape(edit rng: Rng) -> Shape {
  module_count = 1 + rng.below(if rng.below(2) == 0 { 6 } else { 30 })
  name_count = [4, module_count * 3, module_count * 20][rng.below(3)]
  Shape { module_count, name_count, is_tree: rng.below(3) > 0 }
}

// The names have many lengths, and some differ only in the middle.
pub fn module_name(module: Int) -> Text { "{"m".repeat(module % 11)}{module}{"/".repeat(module)}" }

pub fn export_name(number: Int) -> Text {
  if number == 3 { return "" }
  "{["", "é", "a_longer_name_"][number % 3]}{number}{"_".repeat(number % 29 * (number % 7))}"
}

// In a tree, a module mostly forwards its children, and each of its names is mostly its alone.
pub fn random_module(edit rng: Rng, module: Int, shape: Shape) -> List<u8> {
  var built = ModuleBuilder(if rng.below(3) == 0 { :late } else { :eager })
  for child in module * 3 + 1..min(module * 3 + 4, shape.module_count) {
    if shape.is_tree { built.forward_all(module_name(child)) }
  }

  while rng.below(if shape.is_tree { 12 } else { 2 }) == 0 {
    built.forward_all(module_name(rng.below(shape.module_count)))
  }

  var symbols = List<Symbol>()
  for index in 0..member_count {
    symbols.extend([built.variable("v{index}"), built.declare("f{index}")])
  }

  for _ in 0..rng.below(4) {
    name = rng.below(shape.name_count)
    symbols.push(
      built.import_name(module_name(random_exporter(edit rng, name, shape)), export_name(name))
    )
  }

  if shape.calls_host { symbols.push(built.import_name("sys", "serve")) }
  for name in 0..shape.name_count {
    is_home = name % shape.module_count == module
    while rng.below(shape.module_count * 12) == 0 or is_home and rng.below(20) == 0 {
      built.export_as(export_name(name), symbols[rng.below(symbols.size)])
    }

    if is_home {
      built.export_as(export_name(name), symbols[rng.below(symbols.size)])
    }
  }

  for index in 0..member_count {
    built.define(:function(index), 1, random_code(edit rng, symbols, shape))
  }

  built.set_setup(random_setup(edit rng, symbols, shape))
  built.to_bytes()
}

// Usually the module that has the name, or one above it in the tree.
pub fn random_exporter(edit rng: Rng, name: Int, shape: Shape) -> Int {
  if rng.below(8) == 0 { return rng.below(shape.module_count) }
  var module = name % shape.module_count
  while shape.is_tree and module > 0 and rng.below(3) > 0 { module = (module - 1) / 3 }
  module
}

// If it calls the host, that's by the last symbol.
fn random_setup(edit rng: Rng, symbols: [Symbol], shape: Shape) -> List<Instruction> {
  var code = List<Instruction>()
  for index in 0..member_count {
    if rng.below(12) == 0 { code.extend([:load(0, symbols[rng.below(symbols.size)])]) }
    if rng.below(60) == 0 {
      code.extend([:int(1, 2), :load(0, :function(index)), :call(0, 0, 1)])
    }

    if shape.calls_host and rng.below(4) == 0 {
      code.extend([:load(1, :function(index)), :load(0, symbols[symbols.size - 1]), :call(0, 0, 1)])
    }

    if rng.below(10) > 0 {
      code.extend([:int(0, rng.below(9)), :store(:variable(index), 0)])
    }
  }

  code + [if rng.below(80) == 0 { :throw(0) } else { :ret(0) }]
}

// Without loops, jumps only go forward, so the code ends, at the latest when it fills the stack.
fn random_code(edit rng: Rng, symbols: [Symbol], shape: Shape) -> List<Instruction> {
  var code: List<Instruction> = [:int(1, random_number(edit rng)), :int(2, rng.below(5))]
  size = if rng.below(40) == 0 { 150 } else { 3 + rng.below(12) }
  while code.size < size {
    (to, a, b) = (random_register(edit rng), random_register(edit rng), random_register(edit rng))
    symbol = symbols[rng.below(symbols.size)]
    var target = min(size + 3, code.size + 2 + rng.below(size))
    if shape.has_loops and rng.below(2) == 0 { target = rng.below(code.size + 2) }
    match rng.below(24) {
      0 => code.push([Instruction.nil(3), :bool(3, true), :bool(3, false), :throw(a)][rng.below(4)])
      1 => code.push(:int(to, random_number(edit rng)))
      2 => code.push(:text(3, "é".repeat([0, 1, 5, 70][rng.below(4)])))
      3 => code.push(:move(to, a))
      4..=5 => code.push(:load(3, symbol))
      6..=7 => code.push(:store(:variable(rng.below(member_count)), [a, 3][rng.below(2)]))
      8..=9 => code.push(:add(to, a, b))
      10 => code.push(:subtract(to, a, b))
      11 => code.push(:multiply(to, a, b))
      12 => code.push(:divide(to, a, b))
      13 => code.push(:remainder(to, a, b))
      14..=15 => code.extend([:less(4, a, b), :jump_if(4, target)])
      16..=17 => code.extend([
        :equal(4, [a, 3][rng.below(2)], [b, 3, 5][rng.below(3)]),
        :jump_unless(4, target),
      ])
      18 => code.extend([:join(5, u8(3 + rng.below(2)), a), :move(3, 5)])
      19 => code.push([Instruction.jump(target), :jump_if(3, target), :ret(3)][rng.below(3)])
      else => if symbol is not :variable(_) {
        count = if rng.below(20) == 0 { u8(rng.below(256)) } else { 1 }
        code.extend([:load(6, symbol), :move(7, [a, 3][rng.below(2)]), :call(3, 6, count)])
      }
    }
  }

  code.grow_to(size + 4, :ret(u8(rng.below(6))))
  code
}

fn random_register(edit rng: Rng) -> u8 {
  u8(rng.below(if rng.below(25) == 0 { 256 } else { 3 }))
}

// Small numbers, and those on each side of a power of two.
fn random_number(edit rng: Rng) -> Int {
  match rng.below(12) {
    0 => [Int.min_value(), Int.max_value()][rng.below(2)]
    1..=3 => ((1 << rng.below(63)) - rng.below(2)) * [1, -1][rng.below(2)]
    else => rng.below(20) - 3
  }
}

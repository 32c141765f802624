// Builds a module by calls, and writes it as bytes.

import cursor
import leb128
import ./code { Instruction }
import ./image { Timing }
import ./wire { Symbol }

data Function { name: Text, body: List<u8> }

pub type ModuleBuilder {
  timing: Timing,
  // Says of each imported module whether all of its names are forwarded. They're set up in this
  // order, which is the order that they were first mentioned in.
  dependencies: Map<Text, Bool> = Map(),
  imports: List<(Int, Text)> = [],
  variables: List<Text> = [],
  functions: List<Function> = [],
  exports: List<(Text, Symbol)> = [],
  setup_body: List<u8>,
}

pub fn ModuleBuilder.new(timing: Timing = :eager) -> ModuleBuilder {
  ModuleBuilder { timing, setup_body: code.encode(0, [:ret(0)]) }
}

// Declares a variable, which is uninitialized until the module's code stores into it.
pub fn ModuleBuilder.variable(edit self, name: Str) -> Symbol {
  @variables.push(name)
  :variable(@variables.size - 1)
}

pub fn ModuleBuilder.function(edit self, name: Str, arity: u8, body: [Instruction]) -> Symbol {
  @functions.push(Function { name, body: code.encode(arity, body) })
  :function(@functions.size - 1)
}

// Declares a function so that code can refer to it, as recursion needs, before `define` gives it a
// body. Without one, it's malformed.
pub fn ModuleBuilder.declare(edit self, name: Str) -> Symbol { @function(name, 0, []) }

pub fn ModuleBuilder.define(edit self, function: Symbol, arity: u8, body: [Instruction]) {
  :function(index) = function else panic("only a function can be defined")
  @functions[index].body = code.encode(arity, body)
}

// Sets the code that initializes the module, in place of any that it had.
pub fn ModuleBuilder.set_setup(edit self, body: [Instruction]) {
  @setup_body = code.encode(0, body)
}

// Imports a module just to have it set up first.
pub fn ModuleBuilder.import_module(edit self, source: Str) { _ = @dependency(source) }

pub fn ModuleBuilder.import_name(edit self, source: Str, name: Str) -> Symbol {
  dependency = @dependency(source)
  @imports.push((dependency, name))
  :imported(@imports.size - 1)
}

// Exports a variable or a function under any name. Exporting an import forwards it.
pub fn ModuleBuilder.export_as(edit self, name: Str, symbol: Symbol) {
  @exports.push((name, symbol))
}

// Forwards each name that `source` exports, unless this module exports that name itself.
pub fn ModuleBuilder.forward_all(edit self, source: Str) { @dependencies[source] = true }

fn ModuleBuilder.dependency(edit self, source: Str) -> Int {
  @dependencies.position_or_insert(source, false)
}

pub fn ModuleBuilder.to_bytes(self) -> List<u8> {
  var out = copy image.magic.bytes
  out.push(image.version)
  put_flag(edit out, @timing is :late)

  put_size(edit out, @dependencies.size)
  for name, forwards_all in @dependencies {
    cursor.put_length_prefixed(edit out, name)
    put_flag(edit out, forwards_all)
  }

  put_size(edit out, @imports.size)
  for (dependency, name) in @imports {
    put_size(edit out, dependency)
    cursor.put_length_prefixed(edit out, name)
  }

  put_size(edit out, @variables.size)
  for name in @variables { cursor.put_length_prefixed(edit out, name) }

  put_size(edit out, @functions.size)
  for function in @functions {
    cursor.put_length_prefixed(edit out, function.name)
    cursor.put_length_prefixed(edit out, function.body)
  }

  put_size(edit out, @exports.size)
  for (name, symbol) in @exports.sorted_by(entry => entry.0[..]) {
    cursor.put_length_prefixed(edit out, name)
    wire.put_symbol(edit out, symbol)
  }

  cursor.put_length_prefixed(edit out, @setup_body)
  out
}

fn put_size(edit out: List<u8>, size: Int) { leb128.put(edit out, u64(size)) }

fn put_flag(edit out: List<u8>, flag: Bool) {
  out.push(if flag { 1 } else { 0 })
}

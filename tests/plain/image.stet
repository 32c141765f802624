// A module's bytes, and the tables that say what's in them. README.md describes the layout.
//
// Names and function bodies stay where they are in the bytes, so opening a module allocates a few
// lists however many names it has, and never looks inside a function.

import cursor { Cursor }
import ./decoder
import ../../format/wire { Defect, Scope, Symbol }

pub const magic = "LZLK"
pub const version: u8 = 1
const header_size = 6

pub type Timing = eager | late

// A part of a module's bytes.
pub data Span { start: Size, end: Size }

pub data Dependency { name: Span, forwards_all: Bool }
pub data Import { dependency: Size, name: Span }
pub data Function { name: Span, body: Span }
pub data Export { name: Span, symbol: Symbol }

pub data Tables {
  dependencies: List<Dependency> = [],
  imports: List<Import> = [],
  variables: List<Span> = [],
  functions: List<Function> = [],
  exports: List<Export> = [],  // Sorted by name. A name can be there more than once.
  setup: Span = Span { start: 0, end: 0 },
}

// The tables are empty until the image is opened.
pub type Image {
  bytes: List<u8>,
  pub readonly timing: Timing,
  pub readonly tables: Tables = Tables {},
}

// Reads only the header.
pub fn Image.new(take bytes: List<u8>) -> Image fails Defect {
  claim never panics

  if not bytes.starts_with(magic) { fail :not_a_module }
  if bytes.size < header_size { fail :truncated }
  if bytes[4] != version { fail :unknown_version }
  timing: Timing = if to_flag(bytes[5]) { :late } else { :eager }
  Image { bytes, timing }
}

pub fn Image.open(edit self) fails Defect {
  claim never panics

  @tables = read_tables(@bytes) catch cursor.Error(e) { fail wire.defect_of(e) }
}

pub fn Image.name(self, span: Span) -> Str {
  @bytes_of(span).utf8() else panic("names are checked when an image is opened")
}

// The setup is numbered after the functions. No symbol can have that number, so no code can call
// the setup, and no module can export it.
pub fn Image.setup_index(self) -> Size { @tables.functions.size }

pub fn Image.function_name(self, index: Int) -> Str {
  if index == @setup_index() { "<setup>" } else { @name(@tables.functions[index].name) }
}

pub fn Image.decode(self, index: Int) -> decoder.Body fails Defect {
  body = if index == @setup_index() { @tables.setup } else { @tables.functions[index].body }
  decoder.decode(@bytes_of(body), @tables.scope())
}

pub fn Image.exports_named(self, name: Str) -> [Export] {
  from self

  first = @tables.exports.partition_point(entry => @bytes_of(entry.name) < name.bytes)
  rest = @tables.exports[first..]
  rest[..rest.find_where(entry => @bytes_of(entry.name) != name.bytes) else rest.size]
}

fn Image.bytes_of(self, span: Span) -> [u8] { @bytes[span.start..span.end] }

fn Tables.scope(self) -> Scope {
  Scope { variables: @variables.size, functions: @functions.size, imports: @imports.size }
}

// No list is sized by a count from the input, so a false count just runs out of bytes.
fn read_tables(bytes: [u8]) -> Tables {
  var input = cursor.new(bytes), tables = Tables {}
  _ = input.bytes(header_size)
  for _ in 0..input.varint_size() {
    name = read_name(edit input).span
    tables.dependencies.push(Dependency { name, forwards_all: to_flag(input.u8()) })
  }

  for _ in 0..input.varint_size() {
    dependency = input.varint_size()
    if dependency >= tables.dependencies.size { fail Defect.unknown_dependency }
    tables.imports.push(Import { dependency, name: read_name(edit input).span })
  }

  for _ in 0..input.varint_size() { tables.variables.push(read_name(edit input).span) }

  for _ in 0..input.varint_size() {
    name = read_name(edit input).span
    tables.functions.push(Function { name, body: read_field(edit input).span })
  }

  var previous = bytes[..0]
  for _ in 0..input.varint_size() {
    name = read_name(edit input)
    if name.bytes < previous { fail Defect.unsorted_exports }  // A search could miss a name.
    previous = name.bytes
    symbol = decoder.read_symbol(edit input, tables.scope())
    tables.exports.push(Export { name: name.span, symbol })
  }

  tables.setup = read_field(edit input).span
  if not input.is_at_end() { fail Defect.trailing_bytes }
  tables
}

// Some bytes that had their size in front of them, and where they were.
data Field { bytes: [u8], span: Span }

fn read_field(edit input: Cursor) -> Field {
  size = input.varint_size()
  start = input.position()
  bytes = input.bytes(size)
  Field { bytes, span: Span { start, end: input.position() } }
}

fn read_name(edit input: Cursor) -> Field {
  field = read_field(edit input)
  if field.bytes.utf8() is none { fail Defect.invalid_text }
  field
}

fn to_flag(byte: u8) -> Bool {
  if byte > 1 { fail Defect.unknown_flag }
  byte == 1
}

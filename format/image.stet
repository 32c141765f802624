// A module's bytes, and where each entry of its tables is. README.md describes the layout.
//
// Opening a module checks its tables, and keeps only each entry's offset and each export's hash. An
// entry is read again when it's wanted, and a function's body isn't looked at until then.

import ./memory
import ./names
import ./tables {
  are_checked, are_searchable, export_name, field_at, field_end, is_declared, is_dependency,
  is_field, is_function, is_import, is_name,
}
import ./wire { Defect, Scope, Symbol, is_number, number_at, number_end }

pub const magic = "LZLK"
pub const version: u8 = 1
const header_size = 6

// Up to this many exports are searched by their hashes, and more by their order.
pub const max_scanned = 128

// How much is prefetched of a name, and of a module that's about to be opened.
const typical_name_size = 32
const max_prefetched = 16_384

// When a module's setup runs: before its importer's, or when one of its exports is first used.
pub type Timing = eager | late

pub data Dependency { name: [u8], forwards_all: Bool }
pub data Import { dependency: Size, name: [u8] }
pub data Export { name: [u8], symbol: Symbol }

// The exports from `first` up to `end`.
pub data Exports { first: Size, end: Size }

// The tables are empty until the image is opened.
pub type Image {
  bytes: List<u8>,
  pub readonly timing: Timing,
  pub readonly forwards_any: Bool = false,
  pub readonly dependency_count: Size = 0,
  pub readonly scope: Scope = Scope { variables: 0, functions: 0, imports: 0 },
  pub readonly export_hashes: List<u32> = [],
  // In the order of the bytes, but with the setup as a function, and each export's symbol after it.
  offsets: Offsets = Offsets {},
} where bytes.size >= header_size
  claim if @offsets.all.is_empty() {
    @dependency_count == 0
      and @scope == Scope { variables: 0, functions: 0, imports: 0 }
      and @export_hashes.is_empty()
  } else {
    are_checked(@bytes, @offsets.all, @dependency_count, @scope, @export_hashes.size)
  }
  claim are_searchable(
    @bytes,
    @offsets.all,
    first_export(@dependency_count, @scope),
    @export_hashes,
  )

spec fn first_export(dependencies: Size, scope: Scope) -> Int {
  dependencies + scope.imports + scope.variables + scope.functions + 1
}

// An export's symbol, as the number that the module has for it.
pub spec fn Image.symbol_at(self, position: Int) -> Int {
  @offsets.all.get(first_export(@dependency_count, @scope) + 2 * position + 1) else 0
}

pub spec fn Image.name_at(self, position: Int) -> [u8] {
  export_name(@bytes, @offsets.all, first_export(@dependency_count, @scope), position)
}

// Reads only the header.
pub fn Image.new(take bytes: List<u8>) -> Image fails Defect {
  claim never panics

  if not bytes.starts_with(magic) { fail :not_a_module }
  if bytes.size < header_size { fail :truncated }
  if bytes[4] != version { fail :unknown_version }
  timing: Timing = if to_flag(bytes[5]) { :late } else { :eager }
  Image { bytes, timing }
}

pub fn Image.open(edit self) fails Defect {
  claim never panics
  claim if succeeds { @is_open() }

  @prefetch()
  found = read_tables(@bytes)
  @offsets = Offsets.pack(found.offsets)
  @export_hashes = copy found.export_hashes[..]
  (@forwards_any, @dependency_count, @scope) = (found.forwards_any, found.dependencies, found.scope)
}

pub inline fn Image.is_open(self) -> Bool { not @offsets.packed.is_empty() }

// Each function's entry says where the next one is, so without this they'd be fetched one by one.
pub fn Image.prefetch(self) {
  for at in 0..min(@bytes.size, max_prefetched) by memory.line_size { @bytes.prefetch(at) }
}

pub inline fn Image.prefetch_tables(self) {
  claim never panics

  memory.prefetch(@export_hashes, 0, @export_hashes.size, item_size: 4, lines: 4)
  memory.prefetch(@offsets.packed, 0, @offsets.packed.size, item_size: 1, lines: 6)
}

pub inline fn Image.prefetch_imports(self) {
  require @is_open()
  claim never panics

  end = @offsets.get(@dependency_count + @scope.imports)
  memory.prefetch(@bytes, @offsets.get(@dependency_count), end, item_size: 1, lines: 8)
}

pub inline fn Image.prefetch_variable(self, index: Size) {
  require index < @scope.variables
  claim never panics

  at = @offsets.get(@dependency_count + @scope.imports + index)
  memory.prefetch(@bytes, at, at + typical_name_size, item_size: 1, lines: 2)
}

pub inline fn Image.prefetch_function(self, index: Size, with_body: Bool) {
  require @is_open(), index <= @setup_index()
  claim never panics

  at = @offsets.get(@first_function() + index)
  end = if index < @setup_index() {
    @offsets.get(@first_function() + index + 1)
  } else {
    @bytes.size
  }

  memory.prefetch(
    @bytes,
    at,
    if with_body { end } else { at + typical_name_size },
    item_size: 1,
    lines: 6,
  )
}

pub inline fn Image.dependency(self, index: Size) -> Dependency {
  from self
  require index < @dependency_count
  claim never panics
  claim is_utf8(result.name)

  var at = @offsets.get(index)
  name = @field(edit at)
  Dependency { name, forwards_all: @bytes[at] == 1 }
}

pub inline fn Image.imported(self, index: Size) -> Import {
  from self
  require index < @scope.imports
  claim never panics
  claim is_utf8(result.name) and result.dependency < @dependency_count

  var at = @offsets.get(@dependency_count + index)
  dependency = @size(edit at)
  Import { dependency, name: @field(edit at) }
}

pub inline fn Image.variable_name(self, index: Size) -> [u8] {
  require index < @scope.variables
  claim never panics
  claim is_utf8(result)

  var at = @offsets.get(@dependency_count + @scope.imports + index)
  @field(edit at)
}

// The setup is numbered after the functions. No symbol can have that number, so no code can call
// the setup, and no module can export it.
pub fn Image.setup_index(self) -> Size { @scope.functions }

pub inline fn Image.function_name(self, index: Size) -> [u8] {
  require index <= @setup_index()
  claim never panics
  claim is_utf8(result)

  if index == @setup_index() { return "<setup>" }
  var at = @offsets.get(@first_function() + index)
  @field(edit at)
}

pub inline fn Image.body(self, index: Size) -> [u8] {
  require @is_open(), index <= @setup_index()
  claim never panics
  claim result.size < @bytes.size

  var at = @offsets.get(@first_function() + index)
  if index != @setup_index() { _ = @field(edit at) }
  @field(edit at)
}

pub inline fn Image.exported(self, position: Size) -> Export {
  from self
  require position < @export_hashes.size
  claim never panics
  claim is_utf8(result.name) and result.name == @name_at(position)
  claim match result.symbol {
    :variable(index) => index < @scope.variables and @symbol_at(position) == index * 4
    :function(index) => index < @scope.functions and @symbol_at(position) == index * 4 + 1
    :imported(index) => index < @scope.imports and @symbol_at(position) == index * 4 + 2
  }

  entry = @first_function() + @scope.functions + 1 + position * 2
  var at = @offsets.get(entry)
  symbol = wire.symbol_of(u64(@offsets.get(entry + 1))) else panic("symbols are checked on opening")
  Export { name: @field(edit at), symbol }
}

// A name can be exported more than once. `hash` is the name's.
pub inline fn Image.exports_named(self, name: [u8], hash: u32) -> Exports {
  claim never panics
  claim terminates

  // These are all of the exports that have the name, and no others.
  claim if hash == names.hash(name) {
    every at in 0..@export_hashes.size {
      (result.first <= at < result.end) == (@name_at(at) == name)
    }
  }

  count = @export_hashes.size
  var first: Size = if count > max_scanned { @first_export_from(name) } else { 0 }
  loop {
    invariant if hash == names.hash(name) {
      every at in 0..first { @name_at(at) != name }
    }

    invariant if count > max_scanned {
      every at in first..count { @name_at(at) >= name }
    }

    if count <= max_scanned {
      first += @export_hashes[first..].find(hash) else return Exports { first: 0, end: 0 }
    }

    var end = first
    while end < count and @export_hashes[end] == hash and names.same(@exported(end).name, name) {
      invariant end <= count and every at in first..end { @name_at(at) == name }

      end += 1
    }

    if end > first or count > max_scanned { return Exports { first, end } }
    first += 1  // Another name has the same hash.
  }
}

// A quicker search, which gives up if the name is exported twice or another has the same hash.
pub inline fn Image.only_export(self, name: [u8], hash: u32) -> Symbol? {
  claim never panics

  // It only answers if just one export has the name, and then with that one's symbol.
  claim if hash == names.hash(name) and result is some(symbol) {
    any found in 0..@export_hashes.size {
      @exported(found).symbol == symbol
        and every at in 0..@export_hashes.size { (at == found) == (@name_at(at) == name) }
    }
  }

  position = if @export_hashes.size > max_scanned {
    @first_export_from(name)
  } else {
    try @export_hashes.find(hash)
  }

  if @export_hashes.get(position) != hash or @export_hashes.get(position + 1) == hash {
    return none
  }

  entry = @exported(position)
  prove if hash == names.hash(name) and entry.name == name {
    every at in 0..@export_hashes.size { (at == position) == (@name_at(at) == name) }
  }

  if names.same(entry.name, name) { entry.symbol } else { none }
}

// The position of the first export whose name isn't before this one.
fn Image.first_export_from(self, name: [u8]) -> Size {
  claim result <= @export_hashes.size
  claim every at in 0..@export_hashes.size { (at < result) == (@name_at(at) < name) }

  var low: Size = 0, high = @export_hashes.size
  while low < high {
    invariant every at in 0..low { @name_at(at) < name }
    invariant every at in high..@export_hashes.size { @name_at(at) >= name }

    middle = (low + high) / 2
    if @exported(middle).name < name { low = middle + 1 } else { high = middle }
  }

  low
}

inline fn Image.first_function(self) -> Size {
  @dependency_count + @scope.imports + @scope.variables
}

inline fn Image.size(self, edit at: Size) -> Size {
  proved require is_number(@bytes, at), number_at(@bytes, at) <= Size.largest()
  claim never panics
  claim result == number_at(@bytes, old at) and at == number_end(@bytes, old at)

  wire.read_size(@bytes, edit at) catch _ { panic("the tables are checked on opening") }
}

inline fn Image.field(self, edit at: Size) -> [u8] {
  from self
  proved require is_field(@bytes, at)
  claim never panics
  claim result == field_at(@bytes, old at) and at == field_end(@bytes, old at)

  size = @size(edit at)
  at += size
  @bytes[at - size..at]
}

// Numbers that each take as few bytes as the largest needs, which is usually two.
type Offsets {
  packed: List<u8> = [],
  width: Width = 1,
  all: ProofOnly<List<Size>> = proof_only([]),
}
  claim @packed.is_empty() == @all.is_empty()
  claim every index, offset in @all { is_packed(@packed, index * @width, @width, offset) }

spec fn is_packed(packed: [u8], at: Int, width: Width, offset: Int) -> Bool {
  0 <= at
    and at + 8 <= packed.size
    and packed.load_le64(at) & (u64.max_value() >> (64 - 8 * Int(width))) == offset
}

type Width = u8 where 1 <= it <= 8

inline fn Offsets.pack(offsets: [Size]) -> Offsets {
  proved require not offsets.is_empty()
  claim never panics
  claim result.all == offsets

  var largest: Size = 0
  for offset in offsets { largest = max(largest, offset) }
  prove every offset in offsets { offset <= largest }
  width = max(1, u64(largest).bit_width().ceil_div(8))
  var packed = List.filled(offsets.size * width + 8, u8(0))
  for index, offset in offsets {
    // Each write is a whole word, but it begins after the bytes that earlier numbers use.
    invariant every done in 0..index { is_packed(packed, done * width, u8(width), offsets[done]) }

    spec before = packed
    packed.store_le64(index * width, u64(offset))
    prove is_packed(packed, index * width, u8(width), offset)
    prove every done in 0..index { is_packed(packed, done * width, u8(width), offsets[done]) } by {
      stays_packed(before, packed, done * width, u8(width), offsets[done])
    }
  }

  Offsets { packed, width: u8(width), all: proof_only(offsets) }
}

proof fn stays_packed(before: [u8], after: [u8], at: Int, width: Width, offset: Int) {
  require is_packed(before, at, width, offset), after.size == before.size
  require every k in at..at + width { after[k] == before[k] }
  claim is_packed(after, at, width, offset)
}

inline fn Offsets.get(self, index: Size) -> Size {
  proved require index < @all.size
  claim never panics
  claim result == @all[index]

  Int(@packed.load_le64(index * @width) & (u64.max_value() >> (64 - 8 * Int(@width))))
}

data Tables {
  offsets: List<Size>,
  export_hashes: List<u32>,
  dependencies: Size,
  forwards_any: Bool,
  scope: Scope,
}

// No list is sized by a count from the input, so a false count just runs out of bytes.
simd fn read_tables(bytes: [u8]) -> Tables fails Defect {
  proved require bytes.size >= header_size
  claim never panics
  claim if succeeds {
    are_checked(bytes, result.offsets, result.dependencies, result.scope, result.export_hashes.size)
  }

  claim if succeeds {
    are_searchable(
      bytes,
      result.offsets,
      first_export(result.dependencies, result.scope),
      result.export_hashes,
    )
  }

  var at: Size = header_size, offsets = List<Size>(), forwards_any = false
  offsets.reserve(192)
  dependencies = wire.read_size(bytes, edit at)
  for done in 0..dependencies {
    invariant at <= bytes.size
      and offsets.size == done
      and every offset in offsets { is_dependency(bytes, offset) }

    offsets.push(at)
    _ = read_name(bytes, edit at)
    if to_flag(bytes.get(at) else fail :truncated) { forwards_any = true }
    at += 1
  }

  imports = wire.read_size(bytes, edit at)
  spec with_dependencies = offsets
  for done in 0..imports {
    invariant at <= bytes.size
      and with_dependencies.is_prefix_of(offsets)
      and offsets.size == dependencies + done
    invariant every k in dependencies..offsets.size { is_import(bytes, offsets[k], dependencies) }

    offsets.push(at)
    if wire.read_size(bytes, edit at) >= dependencies { fail :unknown_dependency }
    _ = read_name(bytes, edit at)
  }

  variables = wire.read_size(bytes, edit at)
  spec with_imports = offsets
  for done in 0..variables {
    invariant at <= bytes.size
      and with_imports.is_prefix_of(offsets)
      and offsets.size == with_imports.size + done
    invariant every k in with_imports.size..offsets.size { is_name(bytes, offsets[k]) }

    offsets.push(at)
    _ = read_name(bytes, edit at)
  }

  functions = wire.read_size(bytes, edit at)
  spec with_variables = offsets
  for done in 0..functions {
    invariant at <= bytes.size
      and with_variables.is_prefix_of(offsets)
      and offsets.size == with_variables.size + done
    invariant every k in with_variables.size..offsets.size { is_function(bytes, offsets[k]) }

    offsets.push(at)
    _ = read_name(bytes, edit at)
    _ = read_field(bytes, edit at)
  }

  spec with_functions = offsets
  setup = offsets.size
  offsets.push(0)
  scope = Scope { variables, functions, imports }
  var export_hashes = List<u32>(), previous = Span { start: 0, end: 0 }
  export_hashes.reserve(64)
  for _ in 0..wire.read_size(bytes, edit at) {
    invariant at <= bytes.size
      and with_functions.is_prefix_of(offsets)
      and offsets.size == setup + 1 + 2 * export_hashes.size
    invariant every k in 0..export_hashes.size {
      is_name(bytes, offsets[setup + 1 + 2 * k]) and is_declared(offsets[setup + 2 + 2 * k], scope)
    }

    invariant are_searchable(bytes, offsets, setup + 1, export_hashes)
    invariant previous.start <= previous.end <= bytes.size
    invariant export_hashes.is_empty()
      or bytes[previous.start..previous.end]
        == export_name(bytes, offsets, setup + 1, export_hashes.size - 1)

    offsets.push(at)
    name = read_name(bytes, edit at)
    if is_before(bytes, name, previous) { fail :unsorted_exports }  // A search could miss a name.
    previous = name
    symbol = wire.read_number(bytes, edit at)
    if not scope.has_number(symbol) { fail :unknown_symbol }
    offsets.push(Int(symbol))
    export_hashes.push(names.hash(bytes[name.start..name.end]))
  }

  offsets[setup] = at
  _ = read_field(bytes, edit at)
  if at != bytes.size { fail :trailing_bytes }
  Tables { offsets, export_hashes, dependencies, forwards_any, scope }
}

// A part of a module's bytes.
data Span { start: Size, end: Size }

// Reads some bytes that have their size in front of them.
inline fn read_field(bytes: [u8], edit at: Size) -> Span fails Defect {
  claim succeeds == is_field(bytes, old at)
  claim if succeeds {
    result.start == number_end(bytes, old at) and result.end == at == field_end(bytes, old at)
  }

  size = wire.read_size(bytes, edit at)
  if size > bytes.size - at { fail :truncated }
  at += size
  Span { start: at - size, end: at }
}

inline fn read_name(bytes: [u8], edit at: Size) -> Span fails Defect {
  claim succeeds == is_name(bytes, old at)
  claim if succeeds {
    result.start == number_end(bytes, old at) and result.end == at == field_end(bytes, old at)
  }

  // Most names are ASCII and under 64 bytes, so that their size takes one byte. This tests 64 bytes
  // for their high bit, whatever the name's size is, since a fixed count becomes a few vector
  // instructions. A name that ends before the first such byte needs no other check for UTF-8.
  if bytes.size - at > 64 and bytes[at] < 64 {
    (start, size) = (at + 1, Int(bytes[at]))
    var high_bits: u64 = 0
    for k in 0..64 {
      invariant every j in 0..k {
        if bytes[start + j] >= 128 { has_bit(high_bits, j) }
      }

      proof set_bit_if(high_bits, k, bytes[start + k] >= 128)
      high_bits |= if bytes[start + k] >= 128 { u64(1) << k } else { 0 }
    }

    if high_bits.trailing_zeros() >= size {
      prove every j in 0..size { not has_bit(high_bits, j) }
      proof utf8_ascii(bytes[start..start + size])
      at = start + size
      return Span { start, end: at }
    }
  }

  name = read_field(bytes, edit at)
  if bytes[name.start..name.end].utf8() is none { fail :invalid_text }
  name
}

inline fn is_before(bytes: [u8], a: Span, b: Span) -> Bool {
  proved require a.start <= a.end <= bytes.size, b.start <= b.end <= bytes.size
  claim result == (bytes[a.start..a.end] < bytes[b.start..b.end])

  // As in `read_name`, a fixed count of bytes is compared at once, even past the names' ends. If
  // the first that differs is inside both names, which is usual, it decides their order.
  if bytes.size - a.start >= 32 and bytes.size - b.start >= 32 {
    var differences: u32 = 0
    for k in 0..32 {
      invariant every j in 0..32 {
        has_bit32(differences, j) == (j < k and bytes[a.start + j] != bytes[b.start + j])
      }

      differences |= if bytes[a.start + k] != bytes[b.start + k] { u32(1) << k } else { 0 }
    }

    k = differences.trailing_zeros()
    if k < min(32, min(a.end - a.start, b.end - b.start)) {
      proof less_past(bytes[a.start..a.end], bytes[b.start..b.end], k)
      return bytes[a.start + k] < bytes[b.start + k]
    }
  }

  bytes[a.start..a.end] < bytes[b.start..b.end]
}

fn to_flag(byte: u8) -> Bool fails Defect {
  if byte > 1 { fail :unknown_flag }
  byte == 1
}

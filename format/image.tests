import ../engine/ops { Bases, Code }
import ./builder { ModuleBuilder }
import ./code

fn sample() -> List<u8> {
  var built = ModuleBuilder(:late)
  built.import_module("log")
  built.forward_all("shapes")
  built.export_as("size", built.import_name("shapes", "width"))
  built.export_as("count", built.variable("n"))
  built.export_as("size", built.function("first", 2, [:ret(0)]))
  built.set_setup([:throw(1)])
  built.to_bytes()
}

fn opened(bytes: [u8]) -> Image {
  var image = Image(bytes)
  image.open()
  image
}

// A module's header, followed by these tables.
fn with_header(tables: [u8]) -> List<u8> { concat(["LZLK", [1, 0], tables]) }

fn symbols_named(image: Image, name: Str) -> List<Symbol> {
  found = image.exports_named(name, names.hash(name))
  List.filled_by(found.end - found.first, offset => image.exported(found.first + offset).symbol)
}

test "an image has what its builder was given" {
  image = opened(sample())
  expect image.timing == :late and image.dependency_count == 2 and image.forwards_any
  expect image.scope == Scope { variables: 1, functions: 1, imports: 1 }
  expect image.dependency(0) == Dependency { name: "log", forwards_all: false }
  expect image.dependency(1) == Dependency { name: "shapes", forwards_all: true }
  expect image.imported(0) == Import { dependency: 1, name: "width" }
  expect image.variable_name(0) == "n".bytes
  expect image.function_name(0) == "first".bytes and image.body(0) == code.encode(2, [:ret(0)])
  expect image.body(image.setup_index()) == code.encode(0, [:throw(1)])
}

test "a search finds every export that has the name" {
  image = opened(sample())
  expect symbols_named(image, "count") == [:variable(0)]
  expect symbols_named(image, "size") == [:imported(0), :function(0)]
  expect symbols_named(image, each("", "n", "sizes")).is_empty()
}

test "a search works in a module of any size" {
  count = each(1, max_scanned - 1, max_scanned, 5000)
  var built = ModuleBuilder()
  for number in 0..count { built.export_as("name{number}", built.variable("{number}")) }
  built.export_as("name0", :variable(0))
  image = opened(built.to_bytes())
  for number in 1..count {
    expect symbols_named(image, "name{number}") == [:variable(number)]
  }

  expect symbols_named(image, "name0") == [:variable(0), :variable(0)]
  expect symbols_named(image, each("", "name", "other")).is_empty()
}

test "the layout is the one that README.md gives" {
  expect sample() == concat([
    "LZLK",
    [1, 1],
    [2, 3],
    "log",
    [0, 6],
    "shapes",
    [1],
    [1, 1, 5],
    "width",
    [1, 1],
    "n",
    [1, 5],
    "first",
    [3, 2, 20, 0],
    [3, 5],
    "count",
    [0, 4],
    "size",
    [2, 4],
    "size",
    [1],
    [3, 0, 21, 1],
  ])
}

test "a module that's cut short anywhere is refused" {
  bytes = sample()
  for size in 4..bytes.size { expect opened(bytes[..size]) fails :truncated }
}

test "a bad header is refused" {
  expect opened("LZMA..") fails :not_a_module
  expect opened(concat(["LZLK", [2, 0]])) fails :unknown_version
  expect opened(concat(["LZLK", [1, 2]])) fails :unknown_flag
}

test "a bad table is refused" {
  expect opened(sample() + [0]) fails :trailing_bytes
  expect opened(with_header([1, 1, 0xff, 0])) fails :invalid_text
  expect opened(with_header([0, 1, 0, 0])) fails :unknown_dependency
  expect opened(with_header([0, 0, 1, 0, 0, 2, 1, 'b', 0, 1, 'a', 0])) fails :unsorted_exports
  expect opened(with_header([0xff, 0xff, 0xff, 0xff, 0xff, 0x7f])) fails :truncated
}

test "a setup can't be exported or loaded as a function" {
  var built = ModuleBuilder()
  built.set_setup([:load(0, :function(0)), :ret(0)])
  image = opened(built.to_bytes())
  var decoded = Code()
  expect decoded.append(image.body(0), 0, image.scope, Bases {
    slot: 0,
    function: 0,
    link: 0,
  }) fails :unknown_symbol

  built.export_as("again", :function(0))
  expect opened(built.to_bytes()) fails :unknown_symbol
}

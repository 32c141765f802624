import ./builder { ModuleBuilder }

fn sample() -> List<u8> {
  var built = ModuleBuilder(:late)
  built.import_module("log")
  built.forward_all("shapes")
  built.export_as("size", built.import_name("shapes", "width"))
  built.export_as("count", built.variable("n"))
  built.export_as("size", built.function("first", 2, [:ret(0)]))
  built.set_setup([:throw(1)])
  built.to_bytes()
}

fn opened(bytes: [u8]) -> Image {
  var image = Image(bytes)
  image.open()
  image
}

// A module's header, followed by these tables.
fn with_header(tables: [u8]) -> List<u8> { concat(["LZLK", [1, 0], tables]) }

test "an image has what its builder was given" {
  image = opened(sample())
  expect image.timing == :late
  expect image.tables.dependencies.map(entry => (image.name(entry.name), entry.forwards_all))
    == [("log", false), ("shapes", true)]
  expect image.tables.imports.map(entry => (entry.dependency, image.name(entry.name)))
    == [(1, "width")]
  expect image.tables.variables.map(name => image.name(name)) == ["n"]
  expect image.function_name(0) == "first" and image.decode(0).arity == 2
  expect image.decode(image.setup_index()).code == [:throw(1)]
}

test "a search finds every export that has the name" {
  image = opened(sample())
  expect image.exports_named("count").map(entry => entry.symbol) == [:variable(0)]
  expect image.exports_named("size").map(entry => entry.symbol) == [:imported(0), :function(0)]
  expect image.exports_named(each("", "n", "sizes")).is_empty()
}

test "the layout is the one that README.md gives" {
  expect sample() == concat([
    "LZLK",
    [1, 1],
    [2, 3],
    "log",
    [0, 6],
    "shapes",
    [1],
    [1, 1, 5],
    "width",
    [1, 1],
    "n",
    [1, 5],
    "first",
    [3, 2, 20, 0],
    [3, 5],
    "count",
    [0, 4],
    "size",
    [2, 4],
    "size",
    [1],
    [3, 0, 21, 1],
  ])
}

test "a module that's cut short anywhere is refused" {
  bytes = sample()
  for size in 4..bytes.size { expect opened(bytes[..size]) fails :truncated }
}

test "a bad header is refused" {
  expect opened("LZMA..") fails :not_a_module
  expect opened(concat(["LZLK", [2, 0]])) fails :unknown_version
  expect opened(concat(["LZLK", [1, 2]])) fails :unknown_flag
}

test "a bad table is refused" {
  expect opened(sample() + [0]) fails :trailing_bytes
  expect opened(with_header([1, 1, 0xff, 0])) fails :invalid_text
  expect opened(with_header([0, 1, 0, 0])) fails :unknown_dependency
  expect opened(with_header([0, 0, 1, 0, 0, 2, 1, 'b', 0, 1, 'a', 0])) fails :unsorted_exports
  expect opened(with_header([0xff, 0xff, 0xff, 0xff, 0xff, 0x7f])) fails :truncated
}

test "a setup can't be exported or loaded as a function" {
  var built = ModuleBuilder()
  built.set_setup([:load(0, :function(0)), :ret(0)])
  expect opened(built.to_bytes()).decode(0) fails :unknown_symbol
  built.export_as("again", :function(0))
  expect opened(built.to_bytes()) fails :unknown_symbol
}

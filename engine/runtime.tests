// What looking names up costs, which the host can only see as time and memory.

import random { Rng }
import ../format/builder { ModuleBuilder }
import ../tests/helpers/choices { pick }

// The names and modules that the indexes hold between them.
fn Runtime.indexed_items(self) -> Int {
  @modules.sum(module => if module.forwards is some(known) and known.index is some(index) {
    index.entries.size + index.nodes.size
  } else {
    0
  })
}

// As in lazylink.stet, with no step limit.
fn Runtime.link(edit self, module: Str, name: Str) -> Link fails Error {
  loop {
    if @try_link(module, name) is some(link) { return link }
    _ = @run()
  }
}

// Exports `count` names that begin with its own, and forwards all of its sources' names.
fn Runtime.add_module(edit self, name: Str, count: Size, sources: [Text] = []) fails Error {
  var built = ModuleBuilder()
  function = built.function("f", 0, [:ret(0)])
  for number in 0..count { built.export_as("{name}.{number}", function) }
  for source in sources { built.forward_all(source) }
  @add_bytes(name, built.to_bytes())
}

test "a library's names aren't copied for each module that forwards it along with others" {
  var runtime = Runtime(max_registers: 10, max_text_size: 0, origin: 0)
  sources = List.filled_by(9, number => "source{number}")
  for number, name in sources {
    runtime.add_module(name, if number == 0 { 10_000 } else { 1 })
  }

  for number in 0..500 {
    runtime.add_module("{number}", 0, sources)
    for name in ["source0.0", "source0.1"] { _ = runtime.link("{number}", name) }
  }

  expect runtime.indexed_items() < 20_000
}

// A module's number is its position, and also its name.
data Node { name_count: Size = 0, sources: List<Int> = [] }

// A forward takes far more work and memory than a name.
fn size_of(nodes: [Node]) -> Int { nodes.sum(node => node.name_count + 16 * node.sources.size) }

fn with_nodes(nodes: [Node]) -> Runtime {
  var runtime = Runtime(max_registers: 10, max_text_size: 0, origin: 0)
  for number, node in nodes {
    runtime.add_module("{number}", node.name_count, node.sources.map(source => "{source}"))
  }

  runtime
}

// Adds a level of modules that each forward `width` of those below, and returns them.
fn add_level(edit nodes: List<Node>, below: [Int], width: Size) -> List<Int> {
  var level = List<Int>()
  for sources in below.chunks(width) {
    level.push(nodes.size)
    nodes.push(Node { sources: copy sources })
  }

  level
}

// The first `leaf_count` modules have the names. Returns the packages, which each forward them all.
fn add_packages(edit nodes: List<Node>, edit rng: Rng, leaf_count: Size) -> List<Int> {
  name_count = pick(edit rng, [1, 10, 150])
  nodes.grow_by(leaf_count, Node { name_count })
  folders = add_level(edit nodes, List.filled_by(leaf_count, leaf => leaf), pick(edit rng, [1, 3]))
  var packages = List<Int>()
  for _ in 0..1 + rng.below(3) {
    width = pick(edit rng, [2, 8, leaf_count])
    var level = copy folders
    while level.size > 1 { level = add_level(edit nodes, level, width) }
    for _ in 0..rng.below(8) { level = add_level(edit nodes, level, 1) }
    packages.push(level[0])
  }

  // These make sources that all of the folders share, and circles.
  for _ in 0..rng.below(3) {
    shared = rng.below(nodes.size)
    for folder in folders { nodes[folder].sources.push(shared) }
  }

  packages
}

test "lookups take time for the program's size and their routes, not for the two multiplied" {
  set_time_limit(120s)
  var rng = random.new(u64(each(0..60))), nodes = List<Node>()
  leaf_count = 200 + rng.below(200)
  packages = add_packages(edit nodes, edit rng, leaf_count)
  var runtime = with_nodes(nodes), asked = 0, passed_through = 0
  for _ in 0..3000 {
    leaf = rng.below(leaf_count)
    name = "{leaf}.{rng.below(nodes[leaf].name_count)}"
    source = runtime.find("{packages[rng.below(packages.size)]}", none)
    var route = List<ModuleId>()
    if runtime.follow(source, name, edit route) is none {  // As `link` does.
      findings = runtime.explore(source, name)
      asked += findings.queries.size
      route = route_to(findings.found.value_at(0), findings.queries)
    }

    passed_through += route.size
  }

  expect asked <= size_of(nodes) + 2 * passed_through
}

test "the indexes take memory for the program's size, however many modules forward the same names" {
  set_time_limit(120s)
  var nodes = List.filled(each(2, 9, 20), Node { name_count: 1 })
  nodes[0].name_count = 10_000
  var sources = List.filled_by(nodes.size, library => library)
  if each(true, false) { sources = add_level(edit nodes, sources, 1) }
  forwarders = List.filled_by(100, at => nodes.size + at)
  nodes.grow_by(forwarders.size, Node { sources })
  package = add_level(edit nodes, forwarders, forwarders.size)
  lookups = each(2, 600)

  var runtime = with_nodes(nodes)
  for module in if each(true, false) { package + forwarders } else { forwarders + package } {
    for number in 0..lookups { _ = runtime.link("{module}", "0.{number}") }
    expect runtime.indexed_items() <= 16 * size_of(nodes)
  }
}

// Each module forwards a few of those just before it, and in a circular one, perhaps a later one.
fn random_web(edit rng: Rng, count: Size) -> List<Node> {
  (reach, is_circular) = (pick(edit rng, [4, 30, 200]), rng.below(3) == 0)
  List.filled_by(count, number => {
    var sources = List.filled_by(2 + rng.below(3), _ => max(0, number - 1 - rng.below(reach)))
    if is_circular and rng.below(4) == 0 { sources.push(rng.below(count)) }
    Node { name_count: 1 + rng.below(3), sources: Set.of(sources).keys() }
  })
}

// How many modules are within this many forwards of one.
fn count_near(nodes: [Node], module: Int, distance: Size) -> Size {
  var near = Set.of([module])
  for _ in 0..distance {
    near.extend(near.keys().flat_map(other => nodes[other].sources))
  }

  near.size
}

test "a name with at most one exporter costs the modules near it, whichever module is asked" {
  set_time_limit(120s)
  var rng = random.new(u64(each(0..24)))
  nodes = random_web(edit rng, 2000)
  var order = List.filled_by(nodes.size, module => module)
  match rng.below(3) {
    0 => order.reverse()
    1 => rng.shuffle(edit order)
    else => {}
  }

  // None of the modules has been opened, and each is only asked a few times.
  var runtime = with_nodes(nodes), asked = 0, near = 0
  for module in order {
    for distance in 0..3 {
      var exporter = module
      for _ in 0..distance { exporter = try rng.choice(nodes[exporter].sources) }
      name = if distance == 0 { "absent" } else { "{exporter}.0" }
      findings = runtime.explore(runtime.find("{module}", none), name)
      expect findings.found.size == min(distance, 1)
      asked += findings.queries.size
      near += count_near(nodes, module, distance)
      expect asked <= size_of(nodes) + 2 * near
    }
  }
}

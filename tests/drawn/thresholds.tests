// Random programs on both sides of each threshold at which a lookup changes its method. They're
// trees of forwards, and their code is trivial, so that a request gets as far as the threshold.

import lazylink { ModuleBuilder }
import random { Rng }
import ../../engine/forward_index { max_scanned_entries }
import ../../engine/runtime { max_renames }
import ../../format/image { max_scanned }
import ../collisions { colliding }
import ../helpers/choices { pick }

fn around(threshold: Int) -> List<Int> { [threshold - 1, threshold, threshold + 1, threshold + 2] }

// Depth and width decide which modules are indexed, and how soon.
const depths = [1, 2] + around(6) + around(12)
const widths = around(8) + around(max_scanned_entries)
const export_counts = around(max_scanned)
const rename_counts = around(max_renames)

// A request that's worth making, and the threshold that it's aimed at.
pub data Probe { module: Text, name: Text, aim: Text }
pub data Program { modules: List<(Text, List<u8>)>, probes: List<Probe> }

pub fn every_aim() -> List<Text> {
  depths.map(depth => "depth {depth}")
    + widths.map(width => "width {width}")
    + export_counts.map(count => "{count} exports")
    + rename_counts.map(count => "{count} renames")
}

// Node n is the module named "n". The root is node 0, and is its own parent.
type Node { parent: Size, depth: Size, built: ModuleBuilder, export_count: Size = 0 }
type Tree { nodes: List<Node> = [], probes: List<Probe> = [] }

pub fn random_program(edit rng: Rng) -> Program {
  var tree = Tree {}
  _ = tree.add_node(edit rng, 0)
  for _ in 0..1 + rng.below(2) { tree.add_spine(edit rng) }
  tree.add_siblings(edit rng)
  tree.add_renames(edit rng)
  tree.add_colliding_names(edit rng)

  // These make circles, and sources that two forwarders share.
  while rng.below(2) == 0 {
    tree.nodes[tree.any_node(edit rng)].built.forward_all("{tree.any_node(edit rng)}")
  }

  for _ in 0..rng.below(3) { tree.add_large_module(edit rng) }
  modules = List.filled_by(tree.nodes.size, at => ("{at}", tree.nodes[at].built.to_bytes()))
  Program { modules, probes: tree.probes }
}

fn Tree.any_node(self, edit rng: Rng) -> Size { rng.below(@nodes.size) }

fn Tree.node_or_ancestor(self, edit rng: Rng, node: Size) -> Size {
  var at = node
  for _ in 0..rng.below(@nodes[node].depth + 1) { at = @nodes[at].parent }
  at
}

// Many are late, so that a wrong route would show in the trace.
fn Tree.add_node(edit self, edit rng: Rng, parent: Size) -> Size {
  node = @nodes.size
  built = ModuleBuilder(if rng.below(2) == 0 { :late } else { :eager })
  @nodes.push(Node { parent, depth: if node == 0 { 0 } else { @nodes[parent].depth + 1 }, built })
  if node > 0 { @nodes[parent].built.forward_all("{node}") }
  node
}

// Exports a function that says which it is.
fn Tree.export_own(edit self, node: Size, name: Str) {
  edit built = @nodes[node].built
  built.export_as(name, built.function(name, 1, [:text(0, "{node}.{name}"), :ret(0)]))
  @nodes[node].export_count += 1
}

// Like `export_own`, but sometimes gives the name a rival, in the same module or anywhere else.
fn Tree.export_contested(edit self, edit rng: Rng, node: Size, name: Str) {
  @export_own(node, name)
  match rng.below(8) {
    0 => @export_own(node, name)
    1 | 2 => @export_own(@any_node(edit rng), name)
    else => {}
  }
}

fn Tree.probe(edit self, node: Size, name: Str, aim: Str = "other") {
  @probes.push(Probe { module: "{node}", name, aim })
}

fn Tree.add_spine(edit self, edit rng: Rng) {
  depth = pick(edit rng, depths)
  var node: Size = 0
  for _ in 0..depth {
    if rng.below(4) == 0 { _ = @add_node(edit rng, node) }
    node = @add_node(edit rng, node)
    if rng.below(3) == 0 {
      @export_contested(edit rng, node, "level{node}")
      @probe(@node_or_ancestor(edit rng, node), "level{node}")
    }
  }

  @export_contested(edit rng, node, "deep{node}")
  @probe(0, "deep{node}", "depth {depth}")
  @probe(@node_or_ancestor(edit rng, node), "deep{node}")
  @probe(@node_or_ancestor(edit rng, node), "absent")
}

// They all export `common`, which fills one of an index's buckets, and some forward it instead.
fn Tree.add_siblings(edit self, edit rng: Rng) {
  width = pick(edit rng, widths)
  parent = @add_node(edit rng, @any_node(edit rng))
  for at in 0..width {
    child = @add_node(edit rng, parent)
    leaf = if rng.below(4) == 0 { @add_node(edit rng, child) } else { child }
    @export_own(leaf, "common")
    if leaf != child { @probe(child, "common") }
    if at == 0 or at == width - 1 {
      @export_contested(edit rng, leaf, "sibling{leaf}")
      @probe(@node_or_ancestor(edit rng, parent), "sibling{leaf}", "width {width}")
    }

    if leaf == child and rng.below(12) == 0 { @pad(edit rng, child) }
  }

  @probe(@node_or_ancestor(edit rng, parent), "common")
}

// "hop0" is a rename of "hop1", and so on. The last one is a function, or leads back to the first.
fn Tree.add_renames(edit self, edit rng: Rng) {
  count = pick(edit rng, rename_counts)
  homes = List.filled_by(count + 1, _ => @any_node(edit rng))
  is_circle = rng.below(8) == 0
  for hop in 0..if is_circle { count + 1 } else { count } {
    next = (hop + 1) % homes.size
    source = if rng.below(8) == 0 { @node_or_ancestor(edit rng, homes[next]) } else { homes[next] }
    edit node = @nodes[homes[hop]]
    node.built.export_as("hop{hop}", node.built.import_name("{source}", "hop{next}"))
    node.export_count += 1
  }

  if not is_circle { @export_contested(edit rng, homes[count], "hop{count}") }
  @probe(homes[0], "hop0", "{count} renames")
  @probe(@node_or_ancestor(edit rng, homes[0]), "hop0")
}

fn Tree.add_colliding_names(edit self, edit rng: Rng) {
  (a, b) = colliding[rng.below(colliding.size)]
  node = @any_node(edit rng)
  @export_own(node, a)
  if rng.below(4) > 0 { @export_own(pick(edit rng, [node, @any_node(edit rng)]), b) }
  for name in [a, b] { @probe(@node_or_ancestor(edit rng, node), name) }
}

// It's either a new module, or one that may already forward, rename or collide.
fn Tree.add_large_module(edit self, edit rng: Rng) {
  node = @any_node(edit rng)
  @pad(edit rng, if rng.below(2) == 0 { node } else { @add_node(edit rng, node) })
}

// Brings a module's exports up to one of the counts, with names that sort before and after the
// rest.
fn Tree.pad(edit self, edit rng: Rng, node: Size) {
  count = pick(edit rng, export_counts)
  if @nodes[node].export_count + 4 > count { return }
  for name in ["A{node}", "z{node}"] {
    @export_contested(edit rng, node, name)
    @probe(@node_or_ancestor(edit rng, node), name, "{count} exports")
  }

  @probe(node, "zz")
  while @nodes[node].export_count < count {
    @export_own(node, "{["B", "m", "y"][rng.below(3)]}{node}.{@nodes[node].export_count}")
  }
}

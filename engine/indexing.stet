// Decides which modules a ForwardIndex covers, and when it's made.

part of runtime

// How much is known about the modules that a module forwards in bulk.
type Forwards =
  | unvisited
  | visited  // They've all been found and opened, so passing over them changes nothing.
  | indexed(Listing)

data Listing { index: Frozen<ForwardIndex>, member: Size }

// An index goes this many forwards deep, which limits how often one name can be indexed.
pub const max_index_depth = 6

// Asking this many modules for a name is cheaper than indexing more than `max_cheap_names` of each.
pub const max_unindexed = 8
pub const max_cheap_names = 128

// The modules that a name might be forwarded from in bulk, in the order they're listed. The first
// search visits them all, so the second can index everything that the first one opened.
fn Runtime.forwarded_modules(edit self, id: ModuleId, hash: u32) -> List<ModuleId> fails Error {
  if @modules[id].forwards is :visited { @index_forwards(id) }
  if @modules[id].forwards is :indexed(listing) {
    return listing.index.sources_of(listing.member, hash).map(module => ModuleId(module))
  }

  var sources = List<ModuleId>()
  for at in 0..@modules[id].image.dependency_count {
    if @modules[id].image.dependency(at).forwards_all { sources.push(@dependency(id, at)) }
  }

  for position, source in sources {
    if sources.get(position + 1) is some(next) { @prefetch_unopened(next) }
    @open(source)
  }

  @modules[id].forwards = :visited
  sources
}

// A member of an index that's being made.
data Candidate { member: forwards.Member, is_listed: Bool }

fn Runtime.index_forwards(edit self, root: ModuleId) {
  var tree = List<Candidate>()
  if not @add_listed(edit tree, root, 0, 0) { return }
  var hashes = List<[u32]?>()
  for candidate in tree {
    image = @modules[ModuleId(candidate.member.module)].image
    hashes.push(if candidate.is_listed { image.export_hashes[..] } else { none })
  }

  index = Frozen.of(ForwardIndex(tree.map(candidate => candidate.member), hashes) else return)
  for member, candidate in tree {
    edit module = @modules[ModuleId(candidate.member.module)]
    if candidate.is_listed and module.image.forwards_any {
      module.forwards = :indexed(Listing { index, member })
    }
  }
}

// Adds a module and those that it forwards. Returns false if there are too many to number.
fn Runtime.add_listed(
  edit self,
  edit tree: List<Candidate>,
  id: ModuleId,
  parent: u32,
  depth: Int,
) -> Bool {
  position = add_member(edit tree, id, parent, true) else return false
  module = @modules[id]
  if not module.image.forwards_any { return true }
  var edges = List<Size>()
  for at in 0..module.image.dependency_count {
    if module.image.dependency(at).forwards_all { edges.push(module.first_dependency + at) }
  }

  for edge in edges {
    source = @dependencies[edge] else panic("a visited module's sources have been found")
    fits = if @claim_for_index(source, edge, depth + 1, edges.size) {
      // allow(may-not-terminate): claim_for_index refuses any module at max_index_depth.
      @add_listed(edit tree, source, position, depth + 1)
    } else {
      add_member(edit tree, source, position, false) is not none
    }

    if not fits { return false }
  }

  tree[position].member.end = u32(tree.size)
  true
}

fn add_member(edit tree: List<Candidate>, id: ModuleId, parent: u32, is_listed: Bool) -> u32? {
  end = try u32.of(tree.size + 1)
  tree.push(Candidate { member: forwards.Member { module: u32(Int(id)), parent, end }, is_listed })
  end - 1
}

// Says whether a source's names should go in the index. A module that forwards others is listed
// under only one of its own forwarders, so a thousand that share it don't each copy its names.
fn Runtime.claim_for_index(
  edit self,
  source: ModuleId,
  edge: Size,
  depth: Int,
  siblings: Size,
) -> Bool {
  edit module = @modules[source]
  if not module.image.forwards_any {
    return siblings > max_unindexed or module.image.export_hashes.size <= max_cheap_names
  }

  if module.forwards is :unvisited or depth >= max_index_depth { return false }
  if module.listed_under is none { module.listed_under = edge }
  module.listed_under == edge
}

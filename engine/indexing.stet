// Decides when a module gets a ForwardIndex: once searches have spent as long below it as making
// one would take. So a module that's searched often stops asking all that it reaches, whatever the
// shape of its forwards, and one that's seldom searched copies nobody's names.

part of runtime

// Work is counted in names that could be indexed in the same time.
const forward_cost = 16
const asking_cost = 32

// The indexes can hold this many copies of all that has been opened. It's enough for each level of
// a deep package to have its own.
const max_copies = 16

// The modules that have an index, what making those cost, and what one of everything would.
type IndexSpace { owners: List<ModuleId> = [], used: Size = 0, one_copy: Size = 0 }

// Counts a search toward the index of each module that it went through. A query counts for all of
// the modules above it, so the deeper ones get a smaller share, or they'd all make an index at
// once. It counts toward a survey too.
fn Runtime.record_spending(edit self, queries: Map<Query, Size?>) {
  var below = List.filled(queries.size, 0), levels = List.filled(queries.size, 1)
  for at in reverse 0..queries.size {
    if queries.value_at(at) is some(parent) { below[parent] += below[at] + 1 }
  }

  for at in 0..queries.size {
    if queries.value_at(at) is some(parent) { levels[at] = levels[parent] + 1 }
    edit known = @modules[queries.key_at(at).module].forwards else continue
    if known.index?.is_complete() != true { known.spent += below[at] * asking_cost / levels[at] }
  }

  @survey_if_earned(queries)
}

fn Runtime.index_if_earned(edit self, id: ModuleId) {
  spent = @modules[id].opened_forwards().spent
  if spent < @modules[id].opened_forwards().next_try { return }
  (index, cost) = @make_index(id, budget: spent) else {
    @modules[id].opened_forwards().next_try = spent * 2
    return
  }

  if @index_space.used + cost > @index_space.one_copy * max_copies { @drop_indexes() }
  @index_space.used += cost
  @index_space.owners.push(id)
  edit known = @modules[id].opened_forwards()
  (known.index, known.spent) = (index, 0)
}

// The ones that are still wanted will be earned again.
fn Runtime.drop_indexes(edit self) {
  for id in @index_space.owners.take() { @modules[id].opened_forwards().index = none }
  @index_space.used = 0
}

// Returns an index and its cost, or none if that would be more than the budget. It opens nothing,
// so a node whose sources no search has come to is unlisted.
fn Runtime.make_index(self, root: ModuleId, budget: Size) -> (ForwardIndex, Size)? {
  var parents = Map.of_pairs([(root, u32(0))]), other_forwarders = Map<u32, List<u32>>()
  var hashes = List<[u32]?>(), cost: Size = 0
  while hashes.size < parents.size {
    node = u32(hashes.size)
    module = @modules[parents.key_at(node)]
    is_listed = module.forwards is not none or not module.image.forwards_any
    hashes.push(if is_listed { module.image.export_hashes[..] } else { none })
    cost += module.index_cost()
    if cost > budget { return none }
    for source in module.forwards?.sources else continue {
      count = parents.size
      position = parents.position_or_insert(source, node)
      if position < count { other_forwarders.get_or_insert(u32(position), []).push(node) }
    }
  }

  nodes = parents.map((id, parent) => forward_index.Node { module: u32(Int(id)), parent })
  (try ForwardIndex(nodes, other_forwarders, hashes), cost)
}

fn Module.index_cost(self) -> Size {
  @image.export_hashes.size + (@forwards?.sources.size else 0) * forward_cost
}

// Decides when a module gets a ForwardIndex: once searches have spent as long below it as making
// one would take. So a module that's searched often stops asking all that it reaches, whatever the
// shape of its forwards, and one that's seldom searched copies nobody's names.

part of runtime

// Counts a search toward the index of each module that it went through. A query counts for all of
// the modules above it, so the deeper ones get a smaller share, or they'd all make an index at
// once.
fn Runtime.count_toward_indexes(edit self, queries: Map<Query, Size?>) {
  var below = List.filled(queries.size, 0), levels = List.filled(queries.size, 1)
  for at in reverse 0..queries.size {
    if queries.value_at(at) is some(parent) { below[parent] += below[at] + 1 }
  }

  for at in 0..queries.size {
    if queries.value_at(at) is some(parent) { levels[at] = levels[parent] + 1 }
    edit known = @modules[queries.key_at(at).module].forwards else continue
    if known.index?.is_complete() != true {
      known.spent += cost_of(queries: below[at]) / levels[at]
    }
  }
}

fn Runtime.index_if_earned(edit self, id: ModuleId) {
  spent = @modules[id].opened_forwards().spent
  if spent < @modules[id].opened_forwards().next_try { return }
  (index, cost) = @make_index(id, max_cost: spent) else {
    @modules[id].opened_forwards().next_try = spent * 2
    return
  }

  if not @budget.has_room_for_index(cost) { @drop_indexes() }
  @budget.count_index(cost)
  @indexed.push(id)
  edit known = @modules[id].opened_forwards()
  (known.index, known.spent) = (index, 0)
}

// The ones that are still wanted will be earned again.
fn Runtime.drop_indexes(edit self) {
  for id in @indexed.take() { @modules[id].opened_forwards().index = none }
  @budget.forget_indexes()
}

// Returns an index and its cost, or none if that would be more than `max_cost`. It opens nothing,
// so a node whose sources no search has come to is unlisted.
fn Runtime.make_index(self, root: ModuleId, max_cost: Size) -> (ForwardIndex, Size)? {
  var parents = Map.of_pairs([(root, u32(0))]), other_forwarders = Map<u32, List<u32>>()
  var hashes = List<[u32]?>(), cost: Size = 0
  while hashes.size < parents.size {
    node = u32(hashes.size)
    module = @modules[parents.key_at(node)]
    is_listed = module.forwards is not none or not module.image.forwards_any
    hashes.push(if is_listed { module.image.export_hashes[..] } else { none })
    cost += module.index_cost()
    if cost > max_cost { return none }
    for source in module.forwards?.sources else continue {
      count = parents.size
      position = parents.position_or_insert(source, node)
      if position < count { other_forwarders.get_or_insert(u32(position), []).push(node) }
    }
  }

  nodes = parents.map((id, parent) => forward_index.Node { module: u32(Int(id)), parent })
  (try ForwardIndex(nodes, other_forwarders, hashes), cost)
}

fn Module.index_cost(self) -> Size {
  cost_of(names: @image.export_hashes.size, forwards: @forwards?.sources.size else 0)
}

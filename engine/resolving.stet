// Follows a name through renames and forwards to the variable or function that it stands for.
// This reads modules' tables, and never runs anything.
//
// Each lookup begins at `resolve`. Of its four methods, `search` says what the answer is, and the
// other three only save time. They never change an answer, a route or which modules are opened.
//
// - `follow` is tried first. It allocates nothing, and answers if the name has just one way to go,
//   through modules that are already open. Most lookups end there.
// - `search` does the rest. It asks each module that the name could come from, and opens them on
//   the way, so by itself it would cost as much as all that a module forwards in bulk.
// - An index (indexing.stet) helps where one module is asked for many names. It says which of the
//   modules below that one could have a name. So `follow` can pass a bulk forward, and `search`
//   can leave sources out.
// - The survey (surveying.stet) helps where many modules are asked for a few names each, so that
//   none earns an index. It says which module exports a name, so `search` can stop at that one.
//
// A runtime starts with no index and nothing surveyed. Searches earn both by what they cost, in
// `learn_from`, and budget.stet keeps that in proportion to the program's size.

part of runtime

// A module's own variable or function.
data Binding { owner: ModuleId, place: Place }

// "What does this module export under this name?" The name is a position among a search's names.
data Query { module: ModuleId, name: Size }

// A name from the host, or that of a module's import.
type Wanted = given(Str) | imported(ModuleId, Size)

inline fn Runtime.wanted_name(self, wanted: Wanted) -> [u8] {
  match wanted {
    :given(name) => name
    :imported(importer, index) => @modules[importer].image.imported(index).name
  }
}

// Sets `route` to the modules that the name passes through, from `source` to the owner.
inline fn Runtime.resolve(
  edit self,
  source: ModuleId,
  wanted: Wanted,
  edit route: List<ModuleId>,
) -> Binding fails Error {
  @follow(source, @wanted_name(wanted), edit route) else {
    name: Text = names.text(@wanted_name(wanted))
    @search(source, name, edit route)
  }
}

// `follow` gives up after this many renames, since it doesn't notice when they go in a circle.
pub const max_renames = 16

// Does what `search` does, when there's only one way for the name to go and nothing has to be
// opened on the way. Otherwise it returns none.
inline fn Runtime.follow(
  self,
  source: ModuleId,
  wanted: [u8],
  edit route: List<ModuleId>,
) -> Binding? {
  var id = source, name = wanted
  route.clear()
  for _ in 0..=max_renames {
    route.push(id)
    hash = names.hash(name)
    if @modules[id].forwards is some(known) and known.index is some(listing) {
      id = try only_exporter(listing, hash, edit route)
    }

    @modules.prefetch(Int(id))
    if id != source { @prefetch_exports(id) }
    module = @modules[id]
    symbol = try module.image.only_export(name, hash)
    @prefetch_target(id, symbol)
    :imported(index) = symbol else return @own_binding(id, symbol)
    entry = module.image.imported(index)
    id = @dependencies[module.first_dependency + entry.dependency]
      else ModuleId(try @directory.find(module.image.dependency(entry.dependency).name))
    name = entry.name
  }

  none
}

// If just one node could have the name, or the indexed module itself could and so would hide the
// rest, this returns that one, and adds the way there to the route.
inline fn only_exporter(index: ForwardIndex, hash: u32, edit route: List<ModuleId>) -> ModuleId? {
  found = try index.next_candidate(hash, 0)
  if found > 0 and index.next_candidate(hash, found + 1) is not none { return none }

  var node = found
  start = route.size
  while node > 0 {
    route.push(ModuleId(index.nodes[node].module))
    node = index.nodes[node].parent
  }

  route[start..].reverse()
  ModuleId(index.nodes[found].module)
}

// Sets `route` to the modules that the name passes through, from `source` to the owner.
//
// The search is breadth first, and goes on after a find, since a second one makes the name
// ambiguous. No query is made twice, so forwards can go round in a circle.
fn Runtime.search(edit self, source: ModuleId, wanted: Str, edit route: List<ModuleId>) -> Binding
    fails Error {
  // Looking for a name decodes, links and sets up nothing.
  claim Machine.install never called and Machine.link never called and Runtime.demand never called

  // It never chooses: it only succeeds if its answer is all that was found.
  claim if succeeds {
    last Runtime.explore returned all and (every binding, _ in all.found { binding == result })
  }

  findings = @explore(source, wanted)
  if findings.found.size != 1 {
    fail @resolution_error(source, wanted, findings.found.keys())
  }

  route = route_to(findings.found.value_at(0), findings.queries)
  findings.found.key_at(0)
}

// `queries` and `found` hold the position of the query that first led to the key.
data Findings { queries: Map<Query, Size?>, found: Map<Binding, Size>, hashes: Map<Text, u32> }

fn Runtime.explore(edit self, source: ModuleId, wanted: Str) -> Findings fails Error {
  claim if succeeds {
    result.queries.has(Query { module: source, name: 0 }) and result.hashes.key_at(0) == wanted
  }

  claim if succeeds {
    every at in 0..result.queries.size {
      is_answered(@modules, result.queries.key_at(at), result.hashes, result.found)
    }
  }

  var queries = Map<Query, Size?>(), found = Map<Binding, Size>(), hashes = Map<Text, u32>()
  hashes[wanted] = names.hash(wanted)
  queries[Query { module: source, name: 0 }] = none

  var at: Size = 0
  while at < queries.size {
    invariant at <= queries.size
      and queries.has(Query { module: source, name: 0 })
      and hashes.size > 0
      and hashes.key_at(0) == wanted
    invariant every text, hash in hashes { hash == names.hash(text) }
    invariant every done in 0..at { is_answered(@modules, queries.key_at(done), hashes, found) }

    @ask(at, edit queries, edit found, edit hashes) catch error {
      @learn_from(queries)
      fail error
    }

    at += 1
  }

  @learn_from(queries)
  Findings { queries, found, hashes }
}

// A search has made these queries, whether or not it failed. They earn indexes, which the next
// search that needs one makes, and surveys, which are made here.
fn Runtime.learn_from(edit self, queries: Map<Query, Size?>) {
  @count_toward_indexes(queries)
  @budget.count_search(cost_of(queries: queries.size))
  if @budget.has_earned_survey() { @survey_from(queries.map((query, _) => query.module)) }
}

// Adds what the query at `at` finds, and the queries that it leads to.
inline fn Runtime.ask(
  edit self,
  at: Size,
  edit queries: Map<Query, Size?>,
  edit found: Map<Binding, Size>,
  edit hashes: Map<Text, u32>,
) fails Error {
  proved require every text, hash in hashes { hash == names.hash(text) }
  claim every text, hash in hashes { hash == names.hash(text) }
  claim (old queries).keys().is_prefix_of(queries.keys())
    and (old hashes).keys().is_prefix_of(hashes.keys())
  claim every binding, _ in old found { found.has(binding) }
  claim if succeeds { is_answered(@modules, queries.key_at(at), hashes, found) }

  Query { module: id, name } = queries.key_at(at)
  @open(id)
  spec opened = @modules
  exports = @modules[id].image.exports_named(hashes.key_at(name), hashes.value_at(name))
  for position in exports.first..exports.end {
    invariant (old queries).keys().is_prefix_of(queries.keys())
      and (old hashes).keys().is_prefix_of(hashes.keys())
    invariant every done in exports.first..position { is_found(id, opened[Int(id)], done, found) }

    symbol = @modules[id].image.exported(position).symbol
    if symbol is :imported(index) {
      module = @import_source(id, index)
      original = names.text(@modules[id].image.imported(index).name)
      renamed = hashes.position_or_insert(original, names.hash(original))
      _ = queries.position_or_insert(Query { module, name: renamed }, at)
    } else {
      _ = found.position_or_insert(@own_binding(id, symbol), at)
    }
  }

  if exports.first == exports.end and @modules[id].image.forwards_any {
    if @is_dead_end(queries.key_at(at), hashes.value_at(name), queries) { return }
    for module in @forwarded_modules(id, hashes.value_at(name)) {
      _ = queries.position_or_insert(Query { module, name }, at)
    }
  }
}

// Each of its own variables and functions that the module exports under the name has been found.
spec fn is_answered(
  modules: [Module],
  query: Query,
  hashes: Map<Text, u32>,
  found: Map<Binding, Size>,
) -> Bool {
  query.name < hashes.size
    and modules.get(Int(query.module)) is some(module)
    and module.image.is_open()
    and every at in 0..module.image.export_hashes.size {
      if module.image.name_at(at) == hashes.key_at(query.name).bytes {
        is_found(query.module, module, at, found)
      }
    }
}

spec fn is_found(id: ModuleId, module: Module, position: Int, found: Map<Binding, Size>) -> Bool {
  symbol = module.image.symbol_at(position)
  symbol % 4 == 2 or any binding, _ in found {
    binding.owner == id and match binding.place {
      :slot(slot) => symbol % 4 == 0 and slot == module.bases.slot + symbol / 4 * ops.slot_size
      :function(function) =>
        symbol % 4 == 1 and function.index == module.bases.function + symbol / 4
    }
  }
}

fn route_to(last: Size, queries: Map<Query, Size?>) -> List<ModuleId> {
  var route = List<ModuleId>(), step: Size? = last
  while step is some(at) {
    route.push(queries.key_at(at).module)
    step = queries.value_at(at)
  }

  route.reverse()
  route
}

inline fn Runtime.import_source(edit self, importer: ModuleId, index: Size) -> ModuleId
    fails Error {
  @dependency(importer, @modules[importer].image.imported(index).dependency)
}

inline fn Runtime.own_binding(self, owner: ModuleId, symbol: Symbol) -> Binding {
  bases = @modules[owner].bases
  match symbol {
    :variable(index) => Binding { owner, place: :slot(bases.slot_of(index)) }
    :function(index) => Binding { owner, place: :function(bases.function_number(index)) }
    :imported(_) => panic("an import isn't a module's own")
  }
}

fn Runtime.resolution_error(self, source: ModuleId, name: Str, found: [Binding]) -> Error {
  wanted = Member { module: @name(source), name }
  if found.is_empty() { return :missing_export(wanted) }
  :ambiguous(Ambiguous { wanted, sources: found.map(binding => @binding_member(binding)) })
}

// Follows a name through renames and forwards to the variable or function that it stands for.
// This reads modules' tables, and never runs anything.

part of runtime

// A module's own variable or function.
data Binding { owner: ModuleId, place: Place }

// `route` has the modules that the name passed through, from the one that was asked to the owner.
data Resolution { binding: Binding, route: List<ModuleId> }

// "What does this module export under this name?"
data Query { module: ModuleId, name: Text }

// Asking this many modules for a name is cheaper than indexing all of their names.
const max_unindexed = 8

// The modules whose names one module forwards in bulk. The other fields hold positions in
// `sources`.
data ForwardIndex {
  sources: List<ModuleId> = [],
  by_name: Map<Text, List<Int>> = Map(),
  always_ask: List<Int> = [],
}

// The search is breadth first, and goes on after a find, since a second one makes the name
// ambiguous. No query is made twice, so forwards can go round in a circle.
fn Runtime.resolve(edit self, source: ModuleId, name: Str) -> Resolution fails Error {
  // Both hold the position of the query that first led to the key.
  var queries = Map<Query, Int?>(), found = Map<Binding, Int>()
  queries[Query { module: source, name }] = none

  var at = 0
  while at < queries.size {
    query = copy queries.key_at(at)
    @open(query.module)
    exports = @modules[query.module].image.exports_named(query.name, names.hash(query.name))
    for position in exports.first..exports.end {
      symbol = @modules[query.module].image.exported(position).symbol
      if symbol is :imported(index) {
        _ = queries.position_or_insert(@import_query(query.module, index), at)
      } else {
        _ = found.position_or_insert(@own_binding(query.module, symbol), at)
      }
    }

    if exports.first == exports.end {
      for forwarded in @forwarded_modules(query) {
        _ = queries.position_or_insert(Query { module: forwarded, name: query.name }, at)
      }
    }

    at += 1
  }

  if found.size != 1 { fail @resolution_error(source, name, found.keys()) }
  Resolution { binding: found.key_at(0), route: route_to(found.value_at(0), queries) }
}

fn route_to(last: Int, queries: Map<Query, Int?>) -> List<ModuleId> {
  var route = List<ModuleId>(), step: Int? = last
  while step is some(at) {
    route.push(queries.key_at(at).module)
    step = queries.value_at(at)
  }

  route.reverse()
  route
}

fn Runtime.import_query(edit self, importer: ModuleId, index: Size) -> Query fails Error {
  dependency = @modules[importer].image.imported(index).dependency
  module = @dependency(importer, dependency)
  Query { module, name: names.text(@modules[importer].image.imported(index).name) }
}

fn Runtime.own_binding(self, owner: ModuleId, symbol: Symbol) -> Binding {
  bases = @modules[owner].bases
  match symbol {
    :variable(index) => Binding { owner, place: :slot(bases.slot + index) }
    :function(index) => Binding { owner, place: :function(bases.function_id(index)) }
    :imported(_) => panic("an import isn't a module's own")
  }
}

// The modules that the query's name might be forwarded from in bulk, in the order they're listed.
fn Runtime.forwarded_modules(edit self, query: Query) -> List<ModuleId> fails Error {
  if @modules[query.module].forwards is some(index) { return index.sources_of(query.name) }
  index = @index_forwards(query.module)
  sources = index.sources_of(query.name)
  @modules[query.module].forwards = Box.of(index)
  sources
}

fn ForwardIndex.sources_of(self, name: Str) -> List<ModuleId> {
  var positions = copy @always_ask
  if @by_name.get(name) is some(exporters) {
    positions.extend(exporters)
    positions.sort()
  }

  positions.map(position => @sources[position])
}

fn Runtime.index_forwards(edit self, id: ModuleId) -> ForwardIndex fails Error {
  var index = ForwardIndex {}
  for at in 0..@modules[id].image.dependency_count {
    if @modules[id].image.dependency(at).forwards_all { index.sources.push(@dependency(id, at)) }
  }

  for position, source in index.sources {
    @open(source)
    image = @modules[source].image
    if image.forwards_any or index.sources.size <= max_unindexed {
      index.always_ask.push(position)
      continue
    }

    for at in 0..image.export_hashes.size {
      index.by_name.get_or_insert(names.text(image.exported(at).name), []).push(position)
    }
  }

  index
}

fn Runtime.resolution_error(self, source: ModuleId, name: Str, found: [Binding]) -> Error {
  wanted = Member { module: @name(source), name }
  if found.is_empty() { return :missing_export(wanted) }
  :ambiguous(Ambiguous { wanted, sources: found.map(binding => @binding_member(binding)) })
}

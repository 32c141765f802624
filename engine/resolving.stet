// Follows a name through renames and forwards to the variable or function that it stands for.
// This reads modules' tables, and never runs anything.

part of runtime

// A module's own variable or function.
data Binding { owner: ModuleId, place: Place }

// `route` has the modules that the name passed through, from the one that was asked to the owner.
data Resolution { binding: Binding, route: List<ModuleId> }

// "What does this module export under this name?"
data Query { module: ModuleId, name: Text }

// The search is breadth first, and goes on after a find, since a second one makes the name
// ambiguous. No query is made twice, so forwards can go round in a circle.
fn Runtime.resolve(edit self, source: ModuleId, name: Str) -> Resolution fails Error {
  // Both hold the position of the query that first led to the key.
  var queries = Map<Query, Int?>(), found = Map<Binding, Int>()
  queries[Query { module: source, name }] = none

  var at = 0
  while at < queries.size {
    query = copy queries.key_at(at)
    @open(query.module)
    module = @modules[query.module]
    entries = module.image.exports_named(query.name)
    for entry in entries {
      if entry.symbol is :imported(index) {
        _ = queries.position_or_insert(@import_query(query.module, index), at)
      } else {
        _ = found.position_or_insert(@own_binding(query.module, entry.symbol), at)
      }
    }

    if entries.is_empty() {
      for forwarded in @forwarded_modules(query.module) {
        _ = queries.position_or_insert(Query { module: forwarded, name: query.name }, at)
      }
    }

    at += 1
  }

  if found.size != 1 { fail @resolution_error(source, name, found.keys()) }
  Resolution { binding: found.key_at(0), route: route_to(found.value_at(0), queries) }
}

fn route_to(last: Int, queries: Map<Query, Int?>) -> List<ModuleId> {
  var route = List<ModuleId>(), step: Int? = last
  while step is some(at) {
    route.push(queries.key_at(at).module)
    step = queries.value_at(at)
  }

  route.reverse()
  route
}

fn Runtime.import_query(self, importer: ModuleId, index: Size) -> Query fails Error {
  image = @modules[importer].image
  entry = image.tables.imports[index]
  Query { module: @dependency(importer, entry.dependency), name: image.name(entry.name) }
}

fn Runtime.own_binding(self, owner: ModuleId, symbol: Symbol) -> Binding {
  bases = @modules[owner].bases
  match symbol {
    :variable(index) => Binding { owner, place: :slot(bases.slot + index) }
    :function(index) => Binding { owner, place: :function(bases.function_id(index)) }
    :imported(_) => panic("an import isn't a module's own")
  }
}

fn Runtime.forwarded_modules(self, id: ModuleId) -> List<ModuleId> fails Error {
  var forwarded = List<ModuleId>()
  for index, dependency in @modules[id].image.tables.dependencies {
    if dependency.forwards_all { forwarded.push(@dependency(id, index)) }
  }

  forwarded
}

fn Runtime.resolution_error(self, source: ModuleId, name: Str, found: [Binding]) -> Error {
  wanted = Member { module: @modules[source].name, name }
  if found.is_empty() { return :missing_export(wanted) }
  :ambiguous(Ambiguous { wanted, sources: found.map(binding => @binding_member(binding)) })
}

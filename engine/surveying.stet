// Lets a search stop at a name's only exporter, where an index wouldn't pay because each module is
// asked just a few times.
//
// A search goes on after a find for three reasons: to open modules, to meet one that's missing or
// malformed, and to find a second exporter. A module is surveyed once it and all that it reaches in
// bulk are open, which rules out the first two. One table of all their names rules out the third.

part of runtime

type Survey {
  exporters: Map<u32, Exporters> = Map(),  // Among the surveyed modules, by the name's hash.
  spent: Size = 0,                         // On all searches.
  cost: Size = 0,                          // Of all surveys.
}

type Exporters = only(ModuleId) | several

// Searches can cost as much as this many indexes of everything before any module is surveyed. Where
// indexes do pay, they seldom get that far.
const unsurveyed_copies = 8

// Says whether asking this query's sources could only lead to a query that the search already has.
inline fn Runtime.is_dead_end(self, query: Query, hash: u32, queries: Map<Query, Size?>) -> Bool {
  if not @modules[query.module].is_surveyed { return false }
  exporters = @survey.exporters.get(hash) else return true
  exporters is :only(module) and queries.has(Query { module, name: query.name })
}

// A survey can come to nothing, so each has to be paid for by searches before there's another.
fn Runtime.survey_if_earned(edit self, queries: Map<Query, Size?>) {
  @survey.spent += queries.size * asking_cost
  if @survey.spent < @survey.cost + @index_space.one_copy * unsurveyed_copies { return }
  @survey_from(queries.map((query, _) => query.module))
}

// Surveys each of these modules, and of those below them, that can be. It opens nothing.
fn Runtime.survey_from(edit self, roots: [ModuleId]) {
  var forwarders = Map<ModuleId, List<ModuleId>>(), blocked = Set<ModuleId>()
  for id in roots {
    if not @modules[id].is_surveyed { forwarders[id] = [] }
  }

  var at: Size = 0
  while at < forwarders.size {
    id = forwarders.key_at(at)
    at += 1
    @survey.cost += asking_cost + @modules[id].image.dependency_count * forward_cost
    if not @has_open_sources(id) {
      blocked.add(id)
      continue
    }

    for source in @modules[id].forwards?.sources else continue {
      if not @modules[source].is_surveyed { forwarders.get_or_insert(source, []).push(id) }
    }
  }

  // Forwards can go round in a circle, so this finds the modules that can't be surveyed.
  at = 0
  while at < blocked.size {
    blocked.extend(forwarders[blocked.key_at(at)])
    at += 1
  }

  for id, _ in forwarders {
    if not blocked.has(id) { @add_to_survey(id) }
  }
}

fn Runtime.add_to_survey(edit self, id: ModuleId) {
  @modules[id].is_surveyed = true
  for hash in @modules[id].image.export_hashes {
    edit exporters = @survey.exporters.get_or_insert(hash, :only(id))
    if exporters != :only(id) { exporters = :several }
  }
}

// Lets a search stop at a name's only exporter, where an index wouldn't pay because each module is
// asked just a few times.
//
// A search goes on after a find for three reasons: to open modules, to meet one that's missing or
// malformed, and to find a second exporter. A module is surveyed once it and all that it reaches in
// bulk are open, which rules out the first two. One table of all their names rules out the third.

part of runtime

type Exporters = only(ModuleId) | several

// Says whether asking this query's sources could only lead to a query that the search already has.
inline fn Runtime.is_dead_end(self, query: Query, hash: u32, queries: Map<Query, Size?>) -> Bool {
  if not @modules[query.module].is_surveyed { return false }
  exporters = @exporters.get(hash) else return true
  exporters is :only(module) and queries.has(Query { module, name: query.name })
}

// Surveys each of these modules, and of those below them, that can be. It opens nothing.
fn Runtime.survey_from(edit self, roots: [ModuleId]) {
  var forwarders = Map<ModuleId, List<ModuleId>>(), blocked = Set<ModuleId>()
  for id in roots {
    if not @modules[id].is_surveyed { forwarders[id] = [] }
  }

  var at: Size = 0
  while at < forwarders.size {
    id = forwarders.key_at(at)
    at += 1
    @budget.count_survey(cost_of(forwards: @modules[id].image.dependency_count, queries: 1))
    if not @has_open_sources(id) {
      blocked.add(id)
      continue
    }

    for source in @modules[id].forwards?.sources else continue {
      if not @modules[source].is_surveyed { forwarders.get_or_insert(source, []).push(id) }
    }
  }

  // Forwards can go round in a circle, so this finds the modules that can't be surveyed.
  at = 0
  while at < blocked.size {
    blocked.extend(forwarders[blocked.key_at(at)])
    at += 1
  }

  for id, _ in forwarders {
    if not blocked.has(id) { @add_to_survey(id) }
  }
}

fn Runtime.add_to_survey(edit self, id: ModuleId) {
  @modules[id].is_surveyed = true
  for hash in @modules[id].image.export_hashes {
    edit exporters = @exporters.get_or_insert(hash, :only(id))
    if exporters != :only(id) { exporters = :several }
  }
}

// Finds a module's sources, which are the modules that it forwards in bulk.

part of runtime

// A module only gets this once its sources have all been found and opened, so passing over them
// changes nothing. The other fields are for indexing.stet.
type Forwards {
  sources: List<ModuleId>,
  index: ForwardIndex? = none,
  spent: Size = 0,     // On the searches below it, since it last got an index.
  next_try: Size = 1,  // An index's cost isn't known beforehand, so this doubles until it's enough.
}

inline fn Module.opened_forwards(self) -> edit Forwards {
  (@forwards else panic("its sources have been opened")).value
}

// The modules that a name might be forwarded from in bulk, in the order they're listed.
fn Runtime.forwarded_modules(edit self, id: ModuleId, hash: u32) -> List<ModuleId> fails Error {
  if @modules[id].forwards is none { @open_sources(id) }
  @index_if_earned(id)
  known = @modules[id].opened_forwards()
  sources = known.index?.sources_of(hash) else return known.sources
  sources.map(module => ModuleId(module))
}

// For a search, which has to open them, and fails if one is missing or malformed.
fn Runtime.open_sources(edit self, id: ModuleId) fails Error {
  sources = @find_sources(id)
  for position, source in sources {
    if sources.get(position + 1) is some(next) { @prefetch_unopened(next) }
    @open(source)
  }

  @set_forwards(id, sources)
}

// For a survey, which may open nothing. Says whether the module and its sources are all open. If
// so, it has its `forwards` afterward, which an index needs, and which no search may now come to
// set.
fn Runtime.has_open_sources(edit self, id: ModuleId) -> Bool {
  if not @modules[id].image.is_open() { return false }
  if @modules[id].forwards is not none or not @modules[id].image.forwards_any { return true }
  sources = @find_sources(id) catch _ { return false }  // A search will report the missing one.
  if sources.any(source => not @modules[source].image.is_open()) { return false }
  @set_forwards(id, sources)
  true
}

inline fn Runtime.find_sources(edit self, id: ModuleId) -> List<ModuleId> fails Error {
  var sources = List<ModuleId>()
  for at in 0..@modules[id].image.dependency_count {
    if @modules[id].image.dependency(at).forwards_all { sources.push(@dependency(id, at)) }
  }

  sources
}

fn Runtime.set_forwards(edit self, id: ModuleId, take sources: List<ModuleId>) {
  @budget.grow(forwards: sources.size)
  @modules[id].forwards = Box.of(Forwards { sources })
}

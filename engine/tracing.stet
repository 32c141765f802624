// The trace is kept in a compact form, and only becomes Events when the host takes it.

part of runtime

// These stand for the cases of Event that have the same names. A function's, variable's or import's
// name is copied to `Trace.names`, since that's cheap just when it has been used. The names are in
// the order of their records, and are read back in that order.
type Record =
  | needed(ModuleId, Cause)
  | opened(ModuleId)
  | deferred(Edge)
  | circular(Edge)
  | started(ModuleId)
  | finished(ModuleId)
  | failed(ModuleId)
  | decoded(ModuleId, ModuleId?)  // The modules of the function and its caller.
  | linked(Edge, ModuleId)        // The import, and the module that it leads to.

// Why a module is demanded. A use is by this function, of its module's import at `index`.
type Demand = host | imported_by(ModuleId) | used(ImportUse) | host_used(ModuleId, Text)
data ImportUse { function: FunctionNumber, edge: Edge, index: Size }

// What a Record keeps of a Demand, and what becomes a Reason. A Demand has what it takes to find
// the names, since it's made for every lookup, and most set nothing up. Once those are copied, this
// is all that's left. So each Record stays small, and owns no text that would have to be freed.
type Cause = host | imported_by(ModuleId) | used(Edge) | host_used(ModuleId)

type Trace { records: List<Record> = [], names: List<u8> = [], name_ends: List<Size> = [] }

inline fn Trace.add_name(edit self, name: [u8]) {
  @names.extend(name)
  @name_ends.push(@names.size)
}

fn Runtime.record_need(edit self, id: ModuleId, demand: Demand) {
  cause: Cause = match demand {
    :host => :host
    :imported_by(importer) => :imported_by(importer)
    :used(use) => {
      @record_use(use)
      :used(use.edge)
    }
    :host_used(source, name) => {
      @trace.add_name(name)
      :host_used(source)
    }
  }

  @trace.records.push(:needed(id, cause))
}

inline fn Runtime.record_decode(edit self, function: FunctionNumber, caller: FunctionNumber?) {
  owner = @record_function(function)
  caller_owner = if caller is some(known) { @record_function(known) } else { none }
  @trace.records.push(:decoded(owner, caller_owner))
}

inline fn Runtime.record_link(edit self, use: ImportUse, binding: Binding) {
  @record_use(use)
  @trace.add_name(@modules[binding.owner].name_of(binding.place))
  @trace.records.push(:linked(use.edge, binding.owner))
}

inline fn Runtime.record_use(edit self, use: ImportUse) {
  module = @modules[use.edge.importer]
  @trace.add_name(module.name_of(:function(use.function)))
  @trace.add_name(module.image.imported(use.index).name)
}

// Returns the function's module.
inline fn Runtime.record_function(edit self, function: FunctionNumber) -> ModuleId {
  owner = @owner(function)
  @trace.add_name(@modules[owner].name_of(:function(function)))
  owner
}

pub fn Runtime.take_trace(edit self) -> List<Event> {
  Trace { records, names: bytes, name_ends } = replace(edit @trace, Trace {})
  for record in records { @prefetch_module_names(record) }
  var reader = NameReader { text: names.text(bytes), ends: name_ends }
  records.map(record => @event(record, edit reader))
}

type NameReader { text: Str, ends: [Size], at: Size = 0, count: Size = 0 }

inline fn Runtime.next_member(self, id: ModuleId, edit reader: NameReader) -> Member {
  start = replace(edit reader.at, reader.ends[reader.count])
  reader.count += 1
  Member { module: @name(id), name: reader.text[start..reader.at] }
}

inline fn Runtime.event(self, record: Record, edit reader: NameReader) -> Event {
  match record {
    :needed(id, cause) => :needed(Need { module: @name(id), reason: @reason(cause, edit reader) })
    :opened(id) => :opened(@name(id))
    :deferred(edge) => :deferred(@edge_names(edge))
    :circular(edge) => :circular(@edge_names(edge))
    :started(id) => :started(@name(id))
    :finished(id) => :finished(@name(id))
    :failed(id) => {
      :failed(error) = @modules[id].lifecycle.status else panic("a module fails for good")
      :failed(Failure { module: @name(id), error })
    }
    :decoded(owner, caller_owner) => {
      function = @next_member(owner, edit reader)
      caller = if caller_owner is some(id) { @next_member(id, edit reader) } else { none }
      :decoded(FirstCall { function, caller })
    }
    :linked(edge, owner) => {
      use = @next_use(edge, edit reader)
      :linked(Linking { use, target: @next_member(owner, edit reader) })
    }
  }
}

inline fn Runtime.reason(self, cause: Cause, edit reader: NameReader) -> Reason {
  match cause {
    :host => :host
    :imported_by(importer) => :imported_by(@name(importer))
    :used(edge) => :used(@next_use(edge, edit reader))
    :host_used(source) => :host_used(@next_member(source, edit reader))
  }
}

inline fn Runtime.edge_names(self, edge: Edge) -> Import {
  Import { importer: @name(edge.importer), module: @name(edge.dependency) }
}

inline fn Runtime.next_use(self, edge: Edge, edit reader: NameReader) -> Use {
  function = @next_member(edge.importer, edit reader)
  Use { function, imported: @next_member(edge.dependency, edit reader) }
}

// The trace is kept as numbers, and is only given its names when the host takes it.

part of runtime

// These stand for the cases of Event and Reason that have the same names.
type Record =
  | needed(ModuleId, Cause)
  | opened(ModuleId)
  | deferred(Edge)
  | circular(Edge)
  | started(ModuleId)
  | finished(ModuleId)
  | failed(ModuleId)
  | decoded(FunctionId, FunctionId?)
  | linked(ImportUse, Place, ModuleId)

type Cause = host | imported_by(ModuleId) | used(ImportUse)

// A function's use of its module's import at `index`.
data ImportUse { function: FunctionId, index: Size }

// Returns what has happened since the last call of this, oldest first.
pub fn Runtime.take_trace(edit self) -> List<Event> {
  @records.take().map(record => @event(record))
}

inline fn Runtime.event(self, record: Record) -> Event {
  match record {
    :needed(id, cause) => :needed(Need { module: @name(id), reason: @reason(cause) })
    :opened(id) => :opened(@name(id))
    :deferred(edge) => :deferred(@edge_names(edge))
    :circular(edge) => :circular(@edge_names(edge))
    :started(id) => :started(@name(id))
    :finished(id) => :finished(@name(id))
    :failed(id) => {
      :failed(error) = @modules[id].lifecycle.status else panic("a module fails for good")
      :failed(Failure { module: @name(id), error })
    }
    :decoded(function, caller) => :decoded(FirstCall {
      function: @function_member(function),
      caller: caller.map(known => @function_member(known)),
    })
    :linked(use, place, owner) =>
      :linked(Linking { use: @use_names(use), target: @binding_member(Binding { owner, place }) })
  }
}

inline fn Runtime.reason(self, cause: Cause) -> Reason {
  match cause {
    :host => :host
    :imported_by(importer) => :imported_by(@name(importer))
    :used(use) => :used(@use_names(use))
  }
}

inline fn Runtime.edge_names(self, edge: Edge) -> Import {
  Import { importer: @name(edge.importer), module: @name(edge.dependency) }
}

inline fn Runtime.use_names(self, use: ImportUse) -> Use {
  importer = @modules[@owner(use.function)]
  entry = importer.image.imported(use.index)
  Use {
    function: @function_member(use.function),
    imported: Member {
      module: names.text(importer.image.dependency(entry.dependency).name),
      name: names.text(entry.name),
    },
  }
}

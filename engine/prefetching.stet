// Asks for memory before it's needed. None of this changes anything.
//
// A large application's first work touches most of its data once, so nearly every step of a lookup
// would wait for memory. These let the steps that don't depend on each other wait together.

part of runtime

inline fn Runtime.prefetch_unopened(self, id: ModuleId) {
  if not @modules[id].image.is_open() { @modules[id].image.prefetch() }
}

// A name is about to be looked up in this module.
inline fn Runtime.prefetch_exports(self, id: ModuleId) {
  module = @modules[id]
  module.image.prefetch_tables()
  @machine.prefetch_entries(module.bases.function, module.image.scope.functions)
}

// A variable is about to be read, or a function is about to be called.
inline fn Runtime.prefetch_target(self, owner: ModuleId, symbol: Symbol) {
  module = @modules[owner]
  match symbol {
    :variable(index) => {
      @machine.prefetch_slot(module.bases.slot_of(index))
      module.image.prefetch_variable(index)
    }
    :function(index) => {
      function = module.bases.function_number(index)
      module.image.prefetch_function(index, with_body: not @machine.has_code(function))
      @machine.prefetch_code(function)
    }
    :imported(_) => {}
  }
}

// One of this module's functions is about to be decoded and run.
inline fn Runtime.prefetch_surroundings(self, id: ModuleId, index: Size) {
  module = @modules[id]
  module.image.prefetch_function(index, with_body: true)
  module.image.prefetch_imports()
  @dependencies.prefetch(module.first_dependency)
  @machine.prefetch_links(module.bases.link, module.image.scope.imports)
  @machine.prefetch_slot(module.bases.slot)
}

// The function that was just decoded loads the imports whose bits are set.
inline fn Runtime.prefetch_sources(self, id: ModuleId, imports: u64) {
  module = @modules[id]
  var rest = imports
  while rest != 0 {
    index = rest.trailing_zeros()
    rest &= rest - 1
    if @machine.prefetch_linked(module.bases.link + index) { continue }
    entry = module.image.imported(index)
    source = @dependencies[module.first_dependency + entry.dependency] else continue
    @modules.prefetch(Int(source))
  }
}

// Most of the modules that a trace names are those of decoded functions and of links' targets.
inline fn Runtime.prefetch_module_names(self, record: Record) {
  if record is :decoded(id, _) | :linked(_, id) { @directory.prefetch_name(Int(id)) }
}

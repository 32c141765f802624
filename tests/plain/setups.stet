// Runs the modules' setups: each one's imports first, depth first and in the order that it lists
// them. An import that's already on its way closes a cycle, and is passed over. So is a late
// module, which is set up when linking demands it.
//
// The walk keeps its own stack, so a chain of imports can be as long as memory allows.

part of runtime

// A module that's waiting or running.
data Pending {
  module: ModuleId,
  call_depth: Size,      // How many calls were in progress when it was demanded.
  earlier_links: Size,   // And how many links were provisional.
  visited: Size = 0,     // How many of its dependencies have been visited.
  route: Route? = none,  // Set if it was demanded because a name passes through it.
}

// The modules that a name passes through, of which the first `done` have been demanded.
data Route { modules: List<ModuleId>, reason: Reason, done: Size = 0 }

// Returns true if the module's exports can be looked at now. If it's dormant, this schedules its
// setup and returns false, so run and then ask again.
fn Runtime.demand(edit self, id: ModuleId, reason: Reason) -> Bool fails Error {
  match @modules[id].lifecycle.status {
    :waiting | :running | :ready => true
    :failed(error) => fail error.value
    :dormant => {
      @modules[id].lifecycle.wait_for_imports()
      @pending.push(Pending {
        module: id,
        call_depth: @machine.depth(),
        earlier_links: @provisional.size,
      })

      @events.push(:needed(Need { module: @modules[id].name, reason }))
      false
    }
  }
}

// Like `demand`, for each module in turn. When one's setup finishes, this carries on from there, so
// that the name isn't resolved again for every late module that it passes through.
fn Runtime.demand_route(edit self, take route: Route) -> Bool fails Error {
  while route.done < route.modules.size {
    if not @demand(route.modules[route.done], route.reason) {
      @pending[@pending.size - 1].route = route
      return false
    }

    route.done += 1
  }

  true
}

fn Runtime.is_walking_imports(self) -> Bool {
  @pending.last() is some(top) and @modules[top.module].lifecycle.status is :waiting
}

// Visits the next dependency of the innermost pending module, or starts its setup if that was all.
fn Runtime.walk_imports(edit self) fails Error {
  top = @pending.size - 1
  Pending { module: id, visited, .. } = @pending[top]
  @open(id)
  if visited == @modules[id].image.tables.dependencies.size { return @start_setup(id) }

  @pending[top].visited += 1
  @visit_import(id, @dependency(id, visited))
}

fn Runtime.visit_import(edit self, importer: ModuleId, dependency: ModuleId) fails Error {
  names = Import { importer: @modules[importer].name, module: @modules[dependency].name }
  if @modules[dependency].image.timing is :late { return @events.push(:deferred(names)) }

  @modules[dependency].importers.push(importer)
  if @modules[dependency].lifecycle.status is :waiting | :running {
    @events.push(:circular(names))
  } else {
    _ = @demand(dependency, :imported_by(names.importer))
  }
}

fn Runtime.dependency(self, importer: ModuleId, index: Size) -> ModuleId fails Error {
  image = @modules[importer].image
  @find(image.name(image.tables.dependencies[index].name), importer)
}

fn Runtime.start_setup(edit self, id: ModuleId) fails Error {
  edit module = @modules[id]
  module.lifecycle.start_setup()
  @events.push(:started(module.name))
  setup = module.bases.function_id(module.image.setup_index())
  @enter(setup, [])
}

fn Runtime.finish_setup(edit self, take finished: Pending) fails Error {
  edit module = @modules[finished.module]
  module.lifecycle.finish_setup()
  @events.push(:finished(module.name))

  // With nothing pending, no module that has been started can fail any more.
  if @pending.is_empty() { @provisional.clear() }
  if finished.route.take() is some(route) { _ = @demand_route(route) }
}

// Gives the error to each pending module after the first `kept`, and to each module that imports a
// failed one. Such an importer can have finished already, if the two are in a cycle.
fn Runtime.fail_pending(edit self, error: Error, kept: Size) {
  shared_error = Frozen.of(error)
  var failing = @pending.split_off(kept).map(pending => pending.module)
  while failing.pop() is some(id) {
    edit module = @modules[id]
    if not module.lifecycle.mark_failed(shared_error) { continue }
    failing.extend(module.importers)
    @events.push(:failed(Failure { module: module.name, error: shared_error }))

    // Another module may have been handed one of these functions, and mustn't run it now.
    for index in 0..module.image.tables.functions.size {
      @machine.uninstall(module.bases.function_id(index))
    }
  }
}

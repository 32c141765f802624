// Runs the modules' setups: each one's imports first, depth first and in the order that it lists
// them. An import that's already on its way closes a cycle, and is passed over. So is a late
// module, which is set up when linking demands it.
//
// The walk keeps its own stack, so a chain of imports can be as long as memory allows.

part of runtime

// A module that's waiting or running.
data Pending {
  module: ModuleId,
  call_depth: Size,      // How many calls were in progress when it was demanded.
  first_edge: Size,      // Only the edges from this one on can lead to it,
  first_link: Size,      // and only the provisional links from this one on.
  visited: Size = 0,     // How many of its dependencies have been visited.
  route: Route? = none,  // Set if it was demanded because a name passes through it.
}

// A module and one that it imports.
data Edge { importer: ModuleId, dependency: ModuleId }

// The modules that a name passes through, of which the first `done` have been demanded.
type Route { modules: List<ModuleId>, cause: Demand, done: Size = 0 }
  claim @cause is not :host  // The host only names the first, which is demanded on its own.

// Returns true if the module's exports can be looked at now. If it's dormant, this schedules its
// setup and returns false, so run and then ask again.
fn Runtime.demand(edit self, id: ModuleId, cause: Demand) -> Bool fails Error {
  // Whoever asks for a failed module gets its error, and only a dormant one is scheduled.
  claim match (old self).modules[id].lifecycle.status {
    :failed(first) => fails error and identical(error, first.value)
    :dormant => succeeds
      and not result
      and @pending.size == old @pending.size + 1
      and @pending[@pending.size - 1].module == id
    else => succeeds and result and identical(self, old self)
  }

  match @modules[id].lifecycle.status {
    :waiting | :running | :ready => true
    :failed(error) => fail error.value
    :dormant => {
      @modules[id].lifecycle.wait_for_imports()
      @pending.push(Pending {
        module: id,
        call_depth: @machine.depth(),
        first_edge: @edges.size,
        first_link: @machine.provisional_count(),
      })

      @record_need(id, cause)
      false
    }
  }
}

// Like `demand`, for each module in turn. When one's setup finishes, this carries on from there, so
// that the name isn't resolved again for every late module that it passes through.
fn Runtime.demand_route(edit self, take route: Route) -> Bool fails Error {
  while route.done < route.modules.size {
    if not @demand(route.modules[route.done], route.cause) {
      @pending[@pending.size - 1].route = route
      return false
    }

    route.done += 1
  }

  true
}

fn Runtime.is_walking_imports(self) -> Bool {
  @pending.last() is some(top) and @modules[top.module].lifecycle.status is :waiting
}

// Visits the next dependency of the innermost pending module, or starts its setup if that was all.
fn Runtime.walk_imports(edit self) fails Error {
  // Its imports are visited one at a time, in the order it lists them, and then its setup starts.
  spec innermost = old @pending[@pending.size - 1]

  claim before Runtime.dependency(_, importer, index) {
    importer == innermost.module and index == innermost.visited
  }

  claim before Runtime.visit_import(now, importer, dependency) {
    now.pending[now.pending.size - 1].visited == innermost.visited + 1
      and importer == innermost.module
      and last Runtime.dependency returned found
      and found == dependency
  }

  claim before Runtime.start_setup(now, started) {
    started == innermost.module and innermost.visited == now.modules[started].image.dependency_count
  }

  claim if succeeds {
    Runtime.visit_import returned _ or Runtime.start_setup returned _
  }

  top = @pending.size - 1
  Pending { module: id, visited, .. } = @pending[top]
  @open(id)
  if visited == @modules[id].image.dependency_count { return @start_setup(id) }

  @pending[top].visited += 1
  @visit_import(id, @dependency(id, visited))
}

fn Runtime.visit_import(edit self, importer: ModuleId, dependency: ModuleId) fails Error {
  spec imported = (old self).modules[dependency]

  // A late module is left alone. Any other takes its importer with it if it has failed, or does so.
  claim if imported.image.timing is :late {
    succeeds and identical(@modules, old @modules) and @pending.size == old @pending.size
  } else {
    @edges == old @edges + [Edge { importer, dependency }]
      and if imported.lifecycle.status is :failed(first) {
        fails error and identical(error, first.value)
      } else {
        succeeds
      }
  }

  // One that hasn't been started comes next, ahead of its importer.
  claim if imported.image.timing is :eager and imported.lifecycle.status is :dormant {
    @pending.size == old @pending.size + 1 and @pending[@pending.size - 1].module == dependency
  }

  edge = Edge { importer, dependency }
  if @modules[dependency].image.timing is :late { return @trace.records.push(:deferred(edge)) }

  @edges.push(edge)
  if @modules[dependency].lifecycle.status is :waiting | :running {
    @trace.records.push(:circular(edge))
  } else {
    _ = @demand(dependency, :imported_by(importer))
  }
}

inline fn Runtime.dependency(edit self, importer: ModuleId, index: Size) -> ModuleId fails Error {
  position = @modules[importer].first_dependency + index
  if @dependencies[position] is some(found) { return found }
  found = @find(@modules[importer].image.dependency(index).name, importer)
  @dependencies[position] = found
  found
}

fn Runtime.start_setup(edit self, id: ModuleId) fails Error {
  @modules[id].lifecycle.start_setup()
  @trace.records.push(:started(id))
  setup = @modules[id].bases.function_number(@modules[id].image.setup_index())
  @enter(setup, [])
}

fn Runtime.finish_setup(edit self, take finished: Pending) fails Error {
  edit module = @modules[finished.module]
  module.lifecycle.finish_setup()
  @trace.records.push(:finished(finished.module))

  // With nothing pending, no module that has been started can fail any more.
  if @pending.is_empty() {
    @machine.keep_provisional_links()
    @edges.clear()
  }

  if finished.route.take() is some(route) { _ = @demand_route(route) }
}

// Gives the error to each pending module after the first `kept`, and to each module that imports a
// failed one. Such an importer can have finished already, if the two are in a cycle.
fn Runtime.fail_pending(edit self, error: Error, kept: Size) {
  require kept < @pending.size

  spec ended = old @pending[kept..]
  spec visits = old @edges[if kept == 0 { 0 } else { @pending[kept].first_edge }..]

  claim identical(@pending, old @pending[..kept]) and @modules.size == old @modules.size
  claim every pending in ended { has_failed(@modules, pending.module) }
  claim every edge in visits {
    if has_failed(@modules, edge.dependency) and not has_failed(old @modules, edge.dependency) {
      has_failed(@modules, edge.importer)
    }
  }

  claim only_fail_with(old @modules, @modules, error)

  // No other module fails.
  claim only_change_involved(old @modules, @modules, ended, visits)

  shared_error = share(edit @failures, error)
  var failing = @pending[kept..].map(pending => pending.module)

  // A setup that's kept may fail later, and then needs the edges too.
  visited = if kept == 0 { @edges.take() } else { copy @edges[@pending[kept].first_edge..] }
  importers = visited.group_by(edge => edge.dependency)
  @pending.truncate(kept)
  while failing.pop() is some(id) {
    invariant identical(@pending, old @pending[..kept])
      and only_fail_with(old @modules, @modules, error)
    invariant every pending in ended {
      has_failed(@modules, pending.module) or failing.has(pending.module)
    }

    invariant every edge in visits {
      if has_failed(@modules, edge.dependency) and not has_failed(old @modules, edge.dependency) {
        has_failed(@modules, edge.importer) or failing.has(edge.importer)
      }
    }

    invariant every other in failing { is_involved(Int(other), ended, visits) }
    invariant only_change_involved(old @modules, @modules, ended, visits)

    if not @modules[id].lifecycle.mark_failed(shared_error) { continue }
    if importers.get(id) is some(edges) { failing.extend(edges.map(edge => edge.importer)) }
    @trace.records.push(:failed(id))

    // Another module may have been handed one of these functions, and mustn't run it now.
    module = @modules[id]
    for index in 0..module.image.scope.functions {
      @machine.uninstall(module.bases.function_number(index))
    }
  }
}

// An error can be as large as the program, so equal ones are held once. They're matched by content,
// since one may have been found again, or passed on by the host.
fn share(edit failures: Set<Frozen<Error>>, error: Error) -> Frozen<Error> {
  claim identical(result.value, error)

  fresh = Frozen.of(error)
  if failures.position(fresh) is some(known) { return failures.key_at(known) }
  failures.add(fresh)
  fresh
}

spec fn has_failed(modules: [Module], id: ModuleId) -> Bool {
  modules.get(Int(id)) is some(module) and module.lifecycle.status is :failed(_)
}

spec fn is_involved(id: Int, ended: [Pending], visits: [Edge]) -> Bool {
  (any pending in ended { Int(pending.module) == id })
    or any edge in visits { Int(edge.importer) == id }
}

spec fn only_change_involved(
  before: [Module],
  after: [Module],
  ended: [Pending],
  visits: [Edge],
) -> Bool {
  before.size == after.size and every id, module in before {
    identical(after[id].lifecycle.status, module.lifecycle.status) or is_involved(id, ended, visits)
  }
}

// Each module is as it was, or else has just failed, with this error.
spec fn only_fail_with(before: [Module], after: [Module], error: Error) -> Bool {
  before.size == after.size and every id, module in before {
    (was, now) = (module.lifecycle.status, after[id].lifecycle.status)
    identical(now, was)
      or (was is not :failed(_) and now is :failed(given) and identical(given.value, error))
  }
}

// Explains a read of a variable that has no value.

part of runtime

// A step into a module. `through` is a position in `Forwarders.lists`.
data Arrival { module: ModuleId, through: Size = 0 }

data Call { caller: ModuleId, function: FunctionNumber }

// The modules between each caller and the function that it imported. Each list is only held once,
// so that steps are cheap to compare however long they are. The first is the empty one.
data Forwarders { lists: Set<List<ModuleId>>, of_call: Map<Call, Size> }

// `route` has the modules that the read went through, ending with the variable's owner.
fn Runtime.empty_slot_error(edit self, route: [ModuleId], slot: Size) -> Error {
  spec home = route[route.size - 1]

  // While the owner's setup is unfinished, the error has a cycle that begins and ends with it.
  claim if (any pending in old @pending { pending.module == home }) {
    result is :uninitialized(early)
      and early.cycle.size >= 2
      and early.cycle[0] == early.variable.module
      and early.cycle[early.cycle.size - 1] == early.variable.module
      and early.variable.module == @name(home)
  } else {
    result is :unset(_)
  }

  // Explaining it decodes, links and sets up nothing.
  claim Machine.install never called and Machine.link never called and Runtime.demand never called

  owner = route[route.size - 1]
  variable = @binding_member(Binding { owner, place: :slot(slot) })
  first = @pending.find_where(pending => pending.module == owner) else return :unset(variable)

  // The owner's setup led to this read, so the way from there to here and back is the cycle.
  forwarders = @find_forwarders(@pending[first].call_depth)
  chain = @steps_in_progress(first, forwarders) + route.map(module => Arrival { module })
  var cycle = modules_along(without_repeats(chain), forwarders)
  if cycle.size == 1 { cycle.push(owner) }
  :uninitialized(Uninitialized { variable, cycle: cycle.map(id => copy @name(id)) })
}

// Covers the calls that were made from `outermost` inward. A call doesn't know how it came by its
// function, so this takes the first import of that function that the caller's module has used.
fn Runtime.find_forwarders(edit self, outermost: Size) -> Forwarders {
  var calls = Set<Call>()
  for depth in outermost + 1..@machine.depth() {
    call = @call_at(depth)
    if call.caller != @owner(call.function) { calls.add(call) }
  }

  var found = Forwarders { lists: Set.of([List<ModuleId>()]), of_call: Map() }
  for caller in Set.of(calls.map(call => call.caller)) {
    for index in 0..@modules[caller].image.scope.imports {
      function = @machine.linked_function(@modules[caller].bases.link + index) else continue
      call = Call { caller, function }
      if not calls.has(call) or found.of_call.has(call) { continue }
      var way = [caller] + @route_of_import(caller, index)
      way.dedup()
      between = way[1..way.size - 1]
      found.of_call[call] = found.lists.position(between) else found.lists.size
      found.lists.add(between)
    }
  }

  found
}

fn Runtime.call_at(self, depth: Int) -> Call {
  Call { caller: @owner(@machine.function_at(depth - 1)), function: @machine.function_at(depth) }
}

// Links don't keep their routes, which would slow every program. But the import has been linked, so
// all that a search for it needs is open, and the search goes the same way again.
fn Runtime.route_of_import(edit self, importer: ModuleId, index: Size) -> List<ModuleId> {
  var route = List<ModuleId>()
  _ = @resolve(@import_source(importer, index), :imported(importer, index), edit route) catch _ {
    panic("a name that has been linked is found again")
  }

  route
}

// Each import and call that's in progress, from the pending module at `first` inward.
fn Runtime.steps_in_progress(self, first: Int, forwarders: Forwarders) -> List<Arrival> {
  claim if 0 <= first < @pending.size { result.first()?.module == @pending[first].module }

  var chain = List<Arrival>()
  for at in first..@pending.size {
    if at > first and @pending[at].route is some(route) {
      chain.extend(route.modules[..route.done].map(module => Arrival { module }))
    }

    // The first of its frames is its setup's.
    chain.push(Arrival { module: @pending[at].module })
    end = @pending.get(at + 1)?.call_depth else @machine.depth()
    for depth in @pending[at].call_depth + 1..end {
      call = @call_at(depth)
      through = forwarders.of_call.get(call) else 0
      chain.push(Arrival { module: @owner(call.function), through })
    }
  }

  chain
}

// Leaves out the steps within one module, and the laps that a recursion makes through several. Each
// step that remains, from one module to the next, is one of the chain's.
fn without_repeats(chain: [Arrival]) -> List<Arrival> {
  claim result.first() == chain.first() and result.last()?.module == chain.last()?.module

  var kept = copy chain[..1], steps = Set<(ModuleId, Arrival)>()
  for next in chain {
    step = (kept[kept.size - 1].module, next)
    if step.0 == next.module { continue }
    while steps.has(step) {
      steps.swap_remove((kept[kept.size - 2].module, kept[kept.size - 1]))
      kept.truncate(kept.size - 1)
    }

    steps.add(step)
    kept.push(next)
  }

  kept
}

fn modules_along(steps: [Arrival], forwarders: Forwarders) -> List<ModuleId> {
  claim result.first() == steps.first()?.module and result.last() == steps.last()?.module

  var modules: List<ModuleId> = [steps[0].module]
  for step in steps[1..] {
    modules.extend(forwarders.lists.key_at(step.through))
    modules.push(step.module)
  }

  modules
}

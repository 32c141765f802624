// Explains a read of a variable that has no value.

part of runtime

// `route` has the modules that the read went through, ending with the variable's owner.
fn Runtime.empty_slot_error(self, route: [ModuleId], slot: Size) -> Error {
  owner = route[route.size - 1]
  variable = @variable_member(owner, slot)
  first = @pending.find_where(pending => pending.module == owner) else return :unset(variable)

  // The owner's setup led to this read, so the way from there to here and back is the cycle.
  steps = without_repeats(@steps_in_progress(first) + route.map(module => [module]))
  var cycle = steps.flat_map(step => step)
  if cycle.size == 1 { cycle.push(owner) }
  :uninitialized(Uninitialized { variable, cycle: cycle.map(id => @modules[id].name) })
}

// The modules that each import and call in progress enters, from the pending module at `first`
// inward.
fn Runtime.steps_in_progress(self, first: Int) -> List<List<ModuleId>> {
  var chain = List<List<ModuleId>>()
  for at in first..@pending.size {
    if at > first and @pending[at].route is some(route) {
      for module in route.modules[..route.done] { chain.push([module]) }
    }

    var caller = @pending[at].module
    chain.push([caller])
    end = @pending.get(at + 1)?.call_depth else @machine.depth()
    for depth in @pending[at].call_depth..end {
      function = @machine.function_at(depth)
      callee = @owners[value.index_of(function)]
      if callee != caller { chain.push(@imported_route(caller, function) else [callee]) }
      caller = callee
    }
  }

  chain
}

// The route of the first import of the function that the module has used.
fn Runtime.imported_route(self, caller: ModuleId, function: FunctionId) -> List<ModuleId>? {
  for used in @modules[caller].used {
    if used is some(found) and found.binding.place == :function(function) {
      var way = [caller] + found.route
      way.dedup()
      return way[1..]
    }
  }

  none
}

// Leaves out the steps within one module, and the laps that a recursion makes through several. Each
// step that remains is one of the chain's.
fn without_repeats(chain: [List<ModuleId>]) -> List<List<ModuleId>> {
  var kept = copy chain[..1]
  for next in chain {
    here = kept[kept.size - 1].last()
    if here == next.last() { continue }
    for at in 1..kept.size {
      if kept[at - 1].last() == here and kept[at] == next {
        kept.truncate(at)
        break
      }
    }

    kept.push(next)
  }

  kept
}

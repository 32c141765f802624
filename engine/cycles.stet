// Explains a read of a variable that has no value.

part of runtime

// `route` has the modules that the read went through, ending with the variable's owner.
fn Runtime.empty_slot_error(self, route: [ModuleId], slot: Size) -> Error {
  spec home = route[route.size - 1]

  // While the owner's setup is unfinished, the error has a cycle that begins and ends with it.
  claim if (any pending in @pending { pending.module == home }) {
    result is :uninitialized(early)
      and early.cycle.size >= 2
      and early.cycle[0] == early.variable.module
      and early.cycle[early.cycle.size - 1] == early.variable.module
      and early.variable.module == @name(home)
  } else {
    result is :unset(_)
  }

  owner = route[route.size - 1]
  variable = @binding_member(Binding { owner, place: :slot(slot) })
  first = @pending.find_where(pending => pending.module == owner) else return :unset(variable)

  // The owner's setup led to this read, so the way from there to here and back is the cycle.
  var cycle = without_repeats(@modules_in_progress(first) + route)
  if cycle.size == 1 { cycle.push(owner) }
  :uninitialized(Uninitialized { variable, cycle: cycle.map(id => copy @name(id)) })
}

// The module of each import and call that's in progress, from the pending module at `first` inward.
fn Runtime.modules_in_progress(self, first: Int) -> List<ModuleId> {
  claim if 0 <= first < @pending.size { result.first() == @pending[first].module }

  var chain = List<ModuleId>()
  for at in first..@pending.size {
    if at > first and @pending[at].route is some(route) {
      chain.extend(route.modules[..route.done])
    }

    chain.push(@pending[at].module)
    end = @pending.get(at + 1)?.call_depth else @machine.depth()
    for depth in @pending[at].call_depth..end { chain.push(@owner(@machine.function_at(depth))) }
  }

  chain
}

// Leaves out the steps within one module, and the laps that a recursion makes through several. Each
// step that remains, from one module to the next, is one of the chain's.
fn without_repeats(chain: [ModuleId]) -> List<ModuleId> {
  claim result.first() == chain.first() and result.last() == chain.last()

  var kept = copy chain[..1], steps = Set<(ModuleId, ModuleId)>()
  for next in chain {
    step = (kept[kept.size - 1], next)
    if step.0 == next { continue }
    while steps.has(step) {
      steps.swap_remove((kept[kept.size - 2], kept[kept.size - 1]))
      kept.truncate(kept.size - 1)
    }

    steps.add(step)
    kept.push(next)
  }

  kept
}

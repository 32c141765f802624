// Turns an import into a direct reference, the first time that an instruction uses it.

part of runtime

// A link that was made during a setup. It may lead to or through a module that goes on to fail, so
// it's undone if that happens, and a linked read never has to ask whether its module has failed.
data ProvisionalLink { importer: ModuleId, index: Size, patch: Patch }

// Links the import that the machine has stopped at. If that needs a setup to run first, this only
// schedules it, and the machine stops here again afterward.
fn Runtime.link_import(edit self, importer: ModuleId, index: Size) fails Error {
  place = @modules[importer].links[index] else {
    query = @import_query(importer, index)
    imported = Member { module: @modules[query.module].name, name: query.name }
    use = Use { function: @function_member(@running_function()), imported }
    found = @usable_binding(query.module, query.name, :used(use)) else return
    binding = found.binding
    @modules[importer].links[index] = binding.place
    @modules[importer].used[index] = found
    @events.push(:linked(Linking { use, target: @binding_member(binding) }))
    binding.place
  }

  patch = @machine.link(place)
  if not @pending.is_empty() {
    @provisional.push(ProvisionalLink { importer, index, patch })
  }
}

fn Runtime.undo_provisional_links(edit self, kept: Size) {
  while @provisional.size > kept and @provisional.pop() is some(link) {
    @modules[link.importer].links[link.index] = none
    @machine.unlink(link.patch)
  }
}

// Returns a binding that has a value, and always will, or none if it had to schedule a setup.
fn Runtime.usable_binding(edit self, source: ModuleId, name: Str, reason: Reason) -> Resolution?
    fails Error {
  // This comes first so that a failed module gives its error, whatever name it's asked for.
  if not @demand(source, reason) { return none }
  Resolution { binding, route } = @resolve(source, name)
  wanted = Member { module: @modules[source].name, name }
  onward: Reason = if reason is :host { :host_used(wanted) } else { reason }
  if not @demand_route(Route { modules: route, reason: onward }) { return none }

  if binding.place is :slot(slot) and @machine.read(binding.place) is none {
    fail @empty_slot_error(route, slot)
  }

  Resolution { binding, route }
}

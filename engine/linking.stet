// Turns an import into a direct reference, the first time that an instruction uses it.

part of runtime

// Links the import that the machine has stopped at. If that needs a setup to run first, this only
// schedules it, and the machine stops here again afterward.
fn Runtime.link_import(edit self, link: Size) fails Error {
  importer = @running_module()
  index = link - @modules[importer].bases.link
  source = @import_source(importer, index)
  use = ImportUse {
    function: @running_function(),
    edge: Edge { importer, dependency: source },
    index,
  }

  binding = @usable_binding(source, :imported(importer, index), :used(use)) else return
  @machine.link(link, binding.place)
  @record_link(use, binding)
}

// Returns a binding that has a value, and always will, or none if it had to schedule a setup.
fn Runtime.usable_binding(edit self, source: ModuleId, wanted: Wanted, cause: Demand) -> Binding?
    fails Error {
  claim if succeeds and result is some(binding) and binding.place is :slot(slot) {
    not @machine.is_empty(slot)
  }

  @prefetch_exports(source)

  // This comes first so that a failed module gives its error, whatever name it's asked for.
  if not @demand(source, cause) { return none }
  var route = @route.take()
  binding = @resolve(source, wanted, edit route)
  if route.any(id => @modules[id].lifecycle.status is :dormant | :failed(_)) {
    onward: Demand = if cause is :host {
      :host_used(source, names.text(@wanted_name(wanted)))
    } else {
      cause
    }

    if not @demand_route(Route { modules: route, cause: onward }) { return none }
  }

  if binding.place is :slot(slot) and @machine.is_empty(slot) {
    fail @empty_slot_error(route, slot)
  }

  @route = route
  binding
}

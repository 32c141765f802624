// Turns an import into a direct reference, the first time that an instruction uses it.

part of runtime

// A link that was made during a setup. It may lead to or through a module that goes on to fail, so
// it's undone if that happens, and a linked read never has to ask whether its module has failed.
data ProvisionalLink { importer: ModuleId, index: Size, patch: machine.Patch }

// Links the import that the machine has stopped at. If that needs a setup to run first, this only
// schedules it, and the machine stops here again afterward.
fn Runtime.link_import(edit self, importer: ModuleId, index: Size) fails Error {
  place = @modules[importer].links[index] else { @import_place(importer, index) else return }
  @modules[importer].links[index] = place
  patch = @machine.link(place)
  if not @pending.is_empty() {
    @provisional.push(ProvisionalLink { importer, index, patch })
  }
}

fn Runtime.undo_provisional_links(edit self) {
  while @provisional.pop() is some(link) {
    @modules[link.importer].links[link.index] = none
    @machine.unlink(link.patch)
  }
}

fn Runtime.import_place(edit self, importer: ModuleId, index: Size) -> Place? fails Error {
  image = @modules[importer].image
  entry = image.tables.imports[index]
  name: Text = image.name(entry.name)
  @export_place(@dependency(importer, entry.dependency), name)
}

// Returns a place that holds a value, and always will. Returns none if it had to schedule a setup.
fn Runtime.export_place(edit self, source: ModuleId, name: Str) -> Place? fails Error {
  if not @demand(source) { return none }
  module = @modules[source]
  [entry] =
    module.image.exports_named(name) else fail :missing_export(Member { module: module.name, name })

  place: Place = match entry.symbol {
    :variable(index) => :slot(module.bases.slot + index)
    :function(index) => :function(module.bases.function_id(index))
    :imported(_) => panic("names aren't forwarded yet")
  }

  if place is :slot(slot) and @machine.read(place) is none { fail @empty_slot_error(source, slot) }
  place
}

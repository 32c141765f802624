// Random modules that forward each other, so that there are many routes to each. Module n is named
// "n", and the names that they export are "name0", "name1" and so on.

import lazylink { ModuleBuilder }
import random { Rng }

// Forwards many modules, and exports nothing of its own.
pub fn tangle_entry(edit rng: Rng, module_count: Size) -> List<u8> {
  var entry = ModuleBuilder(:late)
  for _ in 0..2 + rng.below(12) { entry.forward_all("{rng.below(module_count)}") }
  entry.to_bytes()
}

// Forwards any few modules. Nearly all are late, so that the trace shows which route was taken.
pub fn tangled_module(edit rng: Rng, module_count: Size, name_count: Size) -> List<u8> {
  var built = ModuleBuilder(if rng.below(10) == 0 { :eager } else { :late })
  for _ in 0..rng.below(5) { built.forward_all("{rng.below(module_count)}") }
  for _ in 0..rng.below(3) {
    name = "name{rng.below(name_count)}"
    built.export_as(
      name,
      if rng.below(4) == 0 {
        built.import_name("{rng.below(module_count)}", "name{rng.below(name_count)}")
      } else {
        built.function(name, 1, [:ret(0)])
      },
    )
  }

  built.to_bytes()
}

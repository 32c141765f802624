// A step limit changes nothing until it's reached.

import lazylink { HostModule, Runtime }
import random
import ./drawn/programs { Shape, export_name, module_name, random_exporter }
import ./helpers/outcomes { classify, trace_of }
import ./helpers/server { Request, Server, perform, random_limit }

// Gives one runtime a limit and another none, and compares them until the limit is first reached.
// Returns how many requests stayed within it.
fn compare_with_no_limit(seed: u64) -> Size {
  var rng = random.new(seed)
  shape = Shape { ..programs.random_shape(edit rng), calls_host: rng.below(2) == 0 }
  var limited = Runtime(400, host: Server { seed, shape })
  var free = Runtime(400, host: Server { seed, shape })
  var sys = HostModule()
  sys.function("serve", 1)
  limited.add_host_module("sys", sys)
  free.add_host_module("sys", sys)
  for module in 0..shape.module_count {
    bytes = programs.random_module(edit rng, module, Shape { ..shape, has_loops: true })
    limited.add_bytes(module_name(module), bytes)
    free.add_bytes(module_name(module), bytes)
  }

  limited.set_step_limit(random_limit(edit rng))
  for done in 0..80 {
    name = rng.below(shape.name_count)
    request = Request.call(
      module_name(random_exporter(edit rng, name, shape)),
      export_name(name),
      :int(rng.below(5)),
    )
    answer = classify(() => perform(edit limited, request))
    if (limited.host.notes + [answer]).any(note => note.ends_with("the step limit was reached")) {
      return done
    }

    expect answer == classify(() => perform(edit free, request))
    expect limited.host.notes == free.host.notes
    expect trace_of(edit limited) == trace_of(edit free)
  }

  80
}

test "requests that stay within the limit give the same answers and trace as with none" {
  set_time_limit(120s)
  expect List.filled_by(1000, seed => compare_with_no_limit(u64(seed))).sum() > 20_000
}

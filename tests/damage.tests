// Damaged bytes, all the way through the runtime.

import lazylink { ModuleBuilder, Runtime }
import ./helpers/outcomes { error_of }

// It imports itself, so that one module has every part of the format.
fn sample() -> List<u8> {
  var built = ModuleBuilder()
  built.forward_all("m")
  variable = built.variable("v")
  built.export_as("a", variable)
  built.export_as("b", built.import_name("m", "a"))
  forwarded = built.import_name("m", "b")
  function = built.function("f", 1, [:load(1, forwarded), :join(0, 0, 1), :ret(0)])
  built.export_as("f", function)
  built.set_setup([
    :int(1, 300),
    :store(variable, 1),
    :load(0, function),
    :call(0, 0, 1),
    :text(0, "é"),
    :ret(0),
  ])
  built.to_bytes()
}

fn call_sample(bytes: [u8]) -> lazylink.Value {
  var runtime = Runtime(max_registers: 300)
  runtime.set_step_limit(1000)  // Damage can make a valid endless loop.
  runtime.add_bytes("m", bytes)
  runtime.call("m", "f", [:int(1)])
}

test "no value of any one byte causes a panic" {
  expect "{call_sample(sample())}" == "1300"
  for at in 0..sample().size {
    var bytes = sample()
    for byte in 0..256 {
      bytes[at] = u8(byte)
      _ = error_of(() => call_sample(bytes))
    }
  }
}

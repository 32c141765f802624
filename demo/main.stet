// A small shop made of modules, and two mistakes. After each request, this prints the runtime's
// trace of what it had to do.

import lazylink { ModuleBuilder, Runtime, Value }

// var sold = 0
// export sold, and sell(n) { sold += n }
fn till() -> ModuleBuilder {
  var built = ModuleBuilder()
  sold = built.variable("sold")
  built.set_setup([:int(0, 0), :store(sold, 0), :ret(0)])
  sell = built.function("sell", 1, [:load(1, sold), :add(1, 1, 0), :store(sold, 1), :ret(1)])
  built.export_as("sold", sold)
  built.export_as("sell", sell)
  built
}

// Forwards all of till's and report's names, and till's `sold` again as `total`.
fn shop() -> ModuleBuilder {
  var built = ModuleBuilder()
  built.forward_all("till")
  built.forward_all("report")
  built.export_as("total", built.import_name("till", "sold"))
  built
}

// A late module, in a cycle with shop.
// export summary() { "items sold: " + shop.total }
fn report() -> ModuleBuilder {
  var built = ModuleBuilder(:late)
  total = built.import_name("shop", "total")
  summary = built.function("summary", 0, [
    :text(0, "items sold: "),
    :load(1, total),
    :join(0, 0, 1),
    :ret(0),
  ])
  built.export_as("summary", summary)
  built
}

// export var size = other.size
fn copying_size_of(other: Str) -> ModuleBuilder {
  var built = ModuleBuilder()
  size = built.variable("size")
  built.set_setup([:load(0, built.import_name(other, "size")), :store(size, 0), :ret(0)])
  built.export_as("size", size)
  built
}

// Forwards the same names from two tills.
fn mall() -> ModuleBuilder {
  var built = ModuleBuilder()
  built.forward_all("till")
  built.forward_all("kiosk")
  built
}

fn show(
  edit runtime: Runtime,
  title: Str,
  request: fn(edit Runtime) -> Value fails lazylink.Error,
) {
  outcome = ("{request(edit runtime)}") catch error { "error: {error}" }
  Console.print(title)
  for event in runtime.take_trace() { Console.print("    {event}") }
  Console.print("  = {outcome}\n")
}

fn main() {
  var runtime = Runtime()
  runtime.add("shop", shop())
  runtime.add("till", till())
  runtime.add_bytes("report", report().to_bytes())  // These bytes could have come from a file.
  show(edit runtime, "shop.sell(2)", (edit host) => host.call("shop", "sell", [:int(2)]))
  show(edit runtime, "shop.summary()", (edit host) => host.call("shop", "summary"))

  // Everything is linked now, so these leave no trace, and the report still sees the new total.
  show(edit runtime, "shop.sell(3)", (edit host) => host.call("shop", "sell", [:int(3)]))
  show(edit runtime, "shop.summary()", (edit host) => host.call("shop", "summary"))

  runtime.add("hen", copying_size_of("egg"))
  runtime.add("egg", copying_size_of("hen"))
  show(edit runtime, "hen.size", (edit host) => host.get("hen", "size"))
  show(edit runtime, "egg.size", (edit host) => host.get("egg", "size"))

  runtime.add("kiosk", till())
  runtime.add("mall", mall())
  show(edit runtime, "mall.sold", (edit host) => host.get("mall", "sold"))
}

// An application that asks the host for plugins. The host calls back into the runtime to load them.

import lazylink { Error, Host, HostCall, HostModule, ModuleBuilder, Runtime, Value }

// The host's own state.
data Shell { plugins: Map<Text, ModuleBuilder> }

Shell is Host {
  // allow(may-not-terminate): the runtime lets at most 200 host calls be in progress.
  fn answer(edit runtime: Runtime<Shell>, call: HostCall) -> Value fails Error {
    argument = "{call.arguments[0]}"
    if call.function.name == "print" {
      Console.print(argument)
      return :nil
    }

    // This is `load`. It adds the plugin and calls it, and passes any error on.
    plugin = runtime.host.plugins.swap_remove(argument)
      else fail call.refusal("no plugin named {argument}")
    runtime.add(argument, plugin)
    runtime.call(argument, "start")
  }
}

// export start() { sys.print("hello, " + sys.user) }
fn greeter() -> ModuleBuilder {
  var built = ModuleBuilder()
  (print, user) = (built.import_name("sys", "print"), built.import_name("sys", "user"))
  start = built.function("start", 0, [
    :load(0, print),
    :text(1, "hello, "),
    :load(2, user),
    :join(1, 1, 2),
    :call(0, 0, 1),
    :ret(0),
  ])
  built.export_as("start", start)
  built
}

// sys.load("greeter")
// export open(name) { sys.load(name) }
fn app() -> ModuleBuilder {
  var built = ModuleBuilder()
  load = built.import_name("sys", "load")
  built.set_setup([:load(0, load), :text(1, "greeter"), :call(0, 0, 1), :ret(0)])
  built.export_as("open", built.function("open", 1, [
    :load(1, load),
    :move(2, 0),
    :call(0, 1, 1),
    :ret(0),
  ]))
  built
}

fn main() {
  var sys = HostModule()
  sys.function("print", 1)
  sys.function("load", 1)
  sys.variable("user", Value.of_text("Ann"))

  var runtime = Runtime(host: Shell { plugins: Map.of_pairs([("greeter", greeter())]) })
  runtime.add_host_module("sys", sys)
  runtime.add("app", app())
  runtime.initialize("app")

  runtime.store("sys", "user", Value.of_text("Bo"))
  _ = runtime.call("greeter", "start")
  _ = runtime.call("app", "open", [Value.of_text("chess")]) catch error { Console.print("{error}") }
}

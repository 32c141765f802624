# lazylink

lazylink is a Stet package that runs scripts inside your program. It's for the author of an application, a game or a small language whose scripts come as many modules, such as plugins, and who wants them to start quickly. A module is only set up when something needs it, and a function is only decoded when it's first called, so 20,000 modules can start in a tenth of a second.

Modules can import each other in circles, rename and forward each other's names, and call functions of your own. An import always shows its variable's current value, and a trace tells you what ran and why.

The package has no language or compiler of its own. You give it bytecode, either as bytes or through a builder. It can stop an endless loop, but it isn't a sandbox for hostile code.

## Getting started
Your program is called the *host*. In an empty folder, create one and add this package to it:

```sh
stet new . tool empty
stet add PATH_TO_THIS_FOLDER local/lazylink
echo '  may use Random' >> package.stet
```

The last line lets each runtime draw the random number that tells it from others. The package uses no other port. Now replace src/main.stet with this:

```stet
import local/lazylink { Error, Host, HostCall, HostModule, ModuleBuilder, Runtime, Value }

// The host answers the scripts' calls of your own functions. This one only has sys.print.
data Printer {}

Printer is Host {
  fn answer(edit _runtime: Runtime<Printer>, call: HostCall) -> Value fails Error {
    Console.print("the script says {call.arguments[0]}")
    :nil
  }
}

fn main() {
  var sys = HostModule()
  sys.function("print", 1)

  // A module's setup is the code that initializes it. This one is rate = 7, and it's late, so it
  // waits until the rate is first used. In an instruction, 0 and 1 are registers.
  var config = ModuleBuilder(:late)
  rate = config.variable("rate")
  config.set_setup([:int(0, 7), :store(rate, 0), :ret(0)])
  config.export_as("rate", rate)

  // This one's setup is sys.print("hello"), and its function cost(n) returns n * config.rate.
  var app = ModuleBuilder()
  (print, price) = (app.import_name("sys", "print"), app.import_name("config", "rate"))
  app.set_setup([:load(0, print), :text(1, "hello"), :call(0, 0, 1), :ret(0)])
  app.export_as("cost", app.function("cost", 1, [:load(1, price), :multiply(0, 0, 1), :ret(0)]))

  var runtime = Runtime(host: Printer {})
  runtime.add_host_module("sys", sys)
  runtime.add("app", app)
  runtime.add_bytes("config", config.to_bytes())  // These bytes could have come from a file.

  // Nothing has run yet. This call sets up what it needs.
  cost = runtime.call("app", "cost", [:int(6)])
  Console.print("the cost is {cost}")
  for event in runtime.take_trace() { Console.print("{event}") }
}
```

`stet run` then prints:

```text
the script says hello
the cost is 42
need app: the host asked for it
open app
skip config: app imports it, but it's late
start app
link sys.print to sys.print: app.<setup> used it
finish app
decode app.cost: the host called it
need config: app.cost used config.rate
open config
start config
finish config
link config.rate to config.rate: app.cost used it
```

This folder has two longer examples. `stet run demo/main.stet` shows forwarding, a cycle and an ambiguous name, and `stet run demo/plugins.stet` loads plugins from inside a setup.

## What's proved and what's tested
The proofs are about the code that the package runs, but each covers one part of it, such as the decoder or one step of linking. That the parts are put together rightly, and that a valid program gets its answer and not an error, is only tested. No proof covers running out of memory, or how long a call takes. Below, a *request* is one of your calls that can run a script.

**Damaged bytes give an error, and never crash your program.** It's proved that reading a module's tables and decoding its functions can't panic, whatever the bytes are. Code that's accepted stays inside its own function, its own registers and the names that the decoder was told its module has, and the interpreter can't panic on it. The positions that the linker gives those parts are checked on every call, and a wrong one would panic. It's only tested that linking, the trace and host calls never panic, that the right modules are accepted, and that each instruction does what it should.

**A setup runs at most once.** It's proved that a module's status never goes backward, and it's checked on every call that only a waiting module starts running. That its code is run just once, at that point, is only tested.

**Every importer of a failed module gets the same error.** It's proved that a module's error never changes, and that initializing it, linking to it or coming to an import of it that isn't late gives that error. A failed request is proved to fail its unfinished setups, and the importers that the runtime noted for them. That the right importers are noted, and that using an import, a link or a function of a failed module gives its error, is only tested.

**An import shows the exporter's current value.** It's proved that a linked import reads the variable itself, that a script's store changes that variable and no other, and that you can only store into a host module. That an import is linked to the right variable, and the values that you read, are only tested.

**Setups run in order, and nothing is done before it's needed.** It's proved that a module's imports are visited one after another before it starts, and that late ones are passed over. Adding a script's module or searching for a name is proved to decode and run nothing. That no import is left out, and the order of a whole program's setups, are only tested.

**Reading too early gives an error that names the cycle.** It's proved that a variable with no value can't be read, and that during its module's setup the error has a cycle which begins and ends with that module. Explaining the cycle is proved to decode, link and set up nothing. That a variable starts with no value, the modules between the cycle's ends, and that explaining it opens nothing, are only tested.

**A name with two sources is ambiguous.** It's proved that a search never chooses between two variables or functions of the modules that it asked. That every lookup asks all the modules that it should, and that the error lists the sources, is only tested.

**Another runtime's links and functions are refused.** It's proved that one with another runtime's number is refused when you read it, call it, pass it or answer with it. That it's refused as a host variable's value, and that what a runtime gives out has its own number, is only tested. Two runtimes draw the same number with a chance of 1 in 2^63.

**The trace only says that you asked for a module if you named it.** It's proved that the runtime never records that reason otherwise. That `take_trace` reports what was recorded, and the other reasons, are only tested.

**Each host call reaches your code once, and gets its own answer.** It's proved that handing over your answer changes no variable, and no call but the innermost. That each call reaches you once and in order, and that the innermost call is the one that asked, is only tested.

**An error in a host function's request ends only that request.** It's proved that cleaning up keeps the calls and setups that the runtime had noted as in progress. That it noted them rightly, that the request left them alone, and that no outer setup fails with it, is only tested.

**With a step limit, an endless script stops.** It's proved that the interpreter can't run forever on the steps that it has, never gains any, and only gives the limit's error when none is left. A limited request is proved to start with the whole limit, or with none once 100 times the outermost limit has been counted, and to leave the steps of the request around it alone. It's only tested that the right things count as steps, that a whole request ends, and that inner requests keep to the bound under Limits. So is that a request within the limit behaves as it would with none.

**No join makes a text that's too long.** It's proved that a join's result is within the size that the interpreter holds, and that two texts which fit are always joined. That this is the size that you chose, and that a join of other values is made if it fits, is only tested.

Besides plain examples of each rule, the tests do these things:
- They run 25,000 random programs on the runtime and on a model that has no bytecode or links, and compare the answers, statuses and order of setups (tests/model.tests). Many have damaged modules, a host that calls back, or step limits.
- They run 8,600 more on an untuned runtime, and compare every answer, error and event (tests/agreement.tests).
- They check the cycles of 5,000 random chains of calls, the steps of 300 scripts and hosts that call each other, and 1,000 programs with a limit and without one.
- They give the decoder 100,000 random functions, and run a module with each byte changed to every value.
- They count the work and memory that lookups take, and run large programs under limits on memory.

## Reference

### Building a module
`ModuleBuilder()` makes an ordinary module, and `ModuleBuilder(:late)` makes a late one.

| ModuleBuilder | |
|-|-|
| `variable(name)`, `function(name, arity, code)` | Return a symbol that code can load and the module can export. For recursion, use `declare` and then `define`. |
| `import_name(module, name)` | Returns a symbol for another module's export, which is read-only. |
| `import_module(module)` | Imports a module just for its setup. |
| `export_as(name, symbol)` | Exports under any name. Exporting an import forwards it. |
| `forward_all(module)` | Forwards each of that module's names that this one doesn't export itself. |
| `set_setup(code)`, `to_bytes()` | Set the code that initializes the module, and write the module out. |

### The runtime
`Runtime(max_registers, host, max_text_size)` takes its arguments in that order. Each can be left out, but those that you give must keep the order, even with labels, as in `Runtime(host: Printer {}, max_text_size: 1000)`.

| Argument | Default | |
|-|-|-|
| `max_registers` | 4,194,304 | Limits the registers of all the calls in progress. |
| `host` | One that refuses every call | Answers the calls of your host functions. |
| `max_text_size` | 67,108,864 | Limits the bytes of a text that a script makes by a join. |

| Runtime | |
|-|-|
| `add(name, builder)`, `add_bytes(name, bytes)` | Add modules, in any order. |
| `call(module, name, arguments)`, `get(module, name)` | Use an export, after any setups that it needs. |
| `link(module, name)`, `read(link)`, `call_function(id, arguments)` | Look a name up once, and use it many times. Another runtime's link is refused with `:foreign_link`, and its function with `:foreign_function`, even as an argument. |
| `initialize(module)`, `status(module)` | Run a module's setup now, and ask how it went. |
| `add_host_module(name, module)`, `store(module, name, value)` | Add a module of your own, and change one of its variables. |
| `set_step_limit(steps)` | Limits the steps of each later request, or with `none`, removes the limit. |
| `take_trace()` | Returns the events since it was last called, as values that also print. |

Calls fail with a `lazylink.Error` (engine/errors.stet), and the runtime stays usable afterward.

### How modules behave
- **Order.** A module's imports are set up before it, depth first, in the order that it first mentioned them. An import that's already on its way is passed over, so the module that a cycle is entered by comes last. If a setup in a cycle uses a module whose turn hasn't come, that module is set up then.
- **Late modules** are passed over too. One is set up, with its own imports, when a name that it exports or forwards is first used, or when the host asks. If the host's name only leads to it or through it, the trace gives the module and the name that the host used, as in `need config: the host used index.rate`. That `Reason` is `:host_used`.
- **Reading too early.** Functions can be used before their module's setup has run. A variable can't be read until something is stored in it. The error is `:uninitialized` and names the cycle, or is `:unset` if the setup finished without storing anything.
- **Following a cycle.** It lists each module that forwarded the variable, or a function that was called on the way, so each step is an import. The exception is a call of a function that the calling module only got as an argument, as a result or from a variable. That's one step, straight to the function's module, which the caller may not import. Nor need a step out of a host module be an import.
- **Failure.** A setup runs at most once. If it fails, its importers fail with the same error, even those in its cycle that had finished. A late module doesn't take its importers with it, but they get its error whenever they use it.
- **A link can be traced again.** A setup that fails undoes the links that were made while it was in progress, even those of a sound module that it called. Each is made again when it's next used, with another `link` event.
- **Names.** A name that leads to two different variables or functions is `:ambiguous`, even if one module exports both. That and `:missing_export` are reported when the name is used.

### Host modules
A `HostModule` has your own functions and variables, which you declare with `function(name, arity)` and `variable(name, first_value)`. Scripts import them like any others. Your `Host` is passed the runtime, so it can make any request of it, and its own state is `runtime.host`. It uses your program's console and files, and the package needs no grant for that. demo/plugins.stet has a host that calls back, with the `allow` comment that `stet check` asks for on that recursion.

- **Calls.** `call.function` has the module and the name that you declared, however the script came by it, and there are always as many arguments as you declared. To refuse a call, fail with `call.refusal(why)`. Whoever made the call then gets an ordinary error, as they do if you answer with another runtime's function. Don't assign to `runtime` itself in `answer`, which panics.
- **Variables.** `store` takes the host module's own name, and fails with `:not_a_host_variable` for a function or for any other module. Another runtime's function is refused as a stored value, and a module that has one as a first value isn't added.
- **Setups under way** are treated as in a cycle. Their status is `:waiting` or `:running`, initializing them does nothing, and their functions and stored variables can be used. A cycle steps from a host module to whichever module your request named or reached.
- **An error ends only your request,** and fails only the setups that it began, with their importers. Catch it to carry on, or fail with it to pass it on. An outer module that has yet to come to its import of a failed module still fails when it does.
- **If an outer setup fails later,** the modules that your request set up fail with it if they import it, as in a cycle, and the others stay ready. A link that you made to or through a failed module gives its error. So reading a link that was made during a setup looks at each module on its route.

### The bytecode
Code runs on a register machine, and format/code.stet lists its instructions. A value is nil, a Bool, a 64-bit integer, a text or a function. Overflow and wrong types are errors, and division rounds toward 0. A call has up to 256 registers.

A module's bytes are `LZLK`, the version 1, and a flag that says it's late. Five tables follow, each after its count, and then the setup's body. A flag is a byte that's 0 or 1. Numbers are LEB128, and names and bodies have their size in front.

| Table | Each entry |
|-|-|
| Dependencies | A module's name, and a flag that says all of its names are forwarded |
| Imports | A dependency's position, and a name |
| Variables | A name |
| Functions | A name, and a body, which is a byte for the arity and then instructions |
| Exports, sorted by name | A name, and a symbol: 4 times its position, plus 0 for a variable, 1 for a function or 2 for an import |

## Limits
Nothing limits all of a script's memory or time. Nor does a module have a checksum, so damage that leaves it valid just runs, and may give a wrong answer or, with no step limit, never end.

### Steps
A runtime has no step limit until you call `set_step_limit`. It counts steps and not seconds, so a run stops at the same place every time. The error's fault is `:step_limit_reached`, and it prints as `in app.spin: the step limit was reached`.

- **A step** is a call that a script makes, of any function, or a jump that it takes to the same or an earlier instruction. Nothing else counts, such as your own call, starting a setup, decoding or linking.
- **Each request** may take as many steps as the limit, which can be 0. `initialize`, `get`, `link`, `call` and `call_function` are each one request, and the steps of the setups that it needs count too. Setting, changing or removing the limit only affects later requests, even from a host function.
- **The step that would go over isn't taken.** Its error names the function that tried it, and comes before any other that the step would have given. What the script had stored stays stored.
- **A setup that's stopped fails for good,** with its importers, since it can't run twice. That's so even if the request had used most of its steps elsewhere, and even if you then remove the limit.
- **A host function's request has the whole limit,** and neither uses nor renews the steps of the requests around it. So a setup that loads a plugin can carry on when the plugin is stopped.
- **But the inner requests share 100 times the limit.** Once the requests inside the outermost limited one, at any depth, have together taken 100 times its limit, each further limited request inside it starts with no steps. Those already under way keep theirs, and lowering the limit for an inner request doesn't lower what's shared. So the limited requests, all together, take at most 301 times the largest of their limits, even if a host function calls back and ignores every error. A sound plugin that's loaded after that point fails for good if its setup takes a step.
- **The limit doesn't stop your own code.** A host function that repeats a callback until it succeeds never ends, and nor need a request that you make with the limit removed. Nor does it bound the time of one step, or of the code between two.

### Texts
A join whose result would be longer than `max_text_size` bytes isn't made. The error's fault is `:text_too_long`, and it prints as `in app.f: the text would be too long`. The size can be 0, and it applies with or without a step limit.

- **It only applies to joins.** A constant, or a text that you give to a script, can be longer.
- **It doesn't bound all of a script's texts together.** Each variable, and each register of a call in progress, can hold one of that size. So a recursion that passes a growing text inward holds every version of it, and can still use up your memory. A call's texts are let go when it ends.

### Registers and host calls
`max_registers` stops a runaway recursion. It covers the whole runtime, so a late setup that runs out of registers fails for good like any other, even where its callers had used most of them.

At most 200 host calls can be in progress. Each takes a register for each argument, or one if it has none, from the same limit as every other call.

## Speed
These are from one core of a shared machine, where they vary by a fifth from run to run.

bench/application/main.stet starts an application of 20,000 modules (128 MB), which import through package indexes, and makes 100,000 calls by name. Those decode 108,000 functions, link 142,000 imports and run 62 million instructions. A round takes about 0.9 s:

| | |
|-|-:|
| Copying and adding the modules | 35 ms |
| The entry point, which sets up most of them | 60 ms |
| The 100,000 calls | 730 ms |
| Taking the trace's 366,000 events | 55 ms |

These are other shapes, most of which bench/main.stet times:

| | |
|-|-:|
| Adding 20,000 modules that are in memory, with a million functions in 184 MB | 4 ms |
| The first call, if they're all late | 0.04 ms |
| The first call, if they all have to be set up | 40 ms |
| Looking up, decoding and calling every function | 0.75 s |
| A loop of four instructions that reads its own variable, or an imported one | 9 ns a pass |
| A call of a host function that does nothing | 100 ns |
| Linking every name of a module that forwards 20,000 others | 15 ms |
| Linking a name through a chain of 200,000 modules | 0.13 s, or 0.3 s if they're late |

### Slow cases
A lookup usually takes about as long as its route, and engine/resolving.stet explains how. 20,000 modules that each forward four others, and call through them, start in about 0.2 s. These lookups can still be slow:
- A name that's many forwards away, when it's asked of many different modules. Those 20,000 take 0.7 s if each name is four forwards away, and 10 s if it's six.
- A search can't stop early above a forwarded module that nothing has opened, such as a late one that's hidden behind the exporter of every name that's asked for.
- A name that several modules export is looked for along every route to them, by each lookup. That's 0.6 ms if it comes through 4,000 folders.
- The indexes hold at most sixteen copies of the opened modules' names and forwards. Past that they're dropped and earned again, so it's slow to use dozens of packages in turn that all forward the same very large modules.
- A lookup that comes to a malformed or missing module meets it again each time. 20,000 lookups through an index take 9 s if a module of 20,000 functions behind it is damaged.
- A name that a long chain of modules passes on, and that each of them uses, takes its whole route each time. That's 16 s for a chain of 20,000.
- Names are found by a hash that isn't secret, so modules could be written to make lookups slow.

So can these, which aren't lookups:
- Links are made again after each failed setup. 2,000 plugins that call a function with 1,000 imports, and then fail, leave 2 million events in the trace.
- The runtime holds an error once, however many modules fail with it, but each request that fails gives you a copy. 10,000 failures with an ambiguous name of 10,000 sources take 4 s.
- A join copies both texts, so building a long one from many short pieces is quadratic. 20,000 lines that make 1 MB take 0.7 s.

# lazylink

A bytecode module runtime, as a Stet package, that does each piece of work on first use. Adding a module reads six bytes of it. A function is decoded when it's first called. An import is linked when it's first read, by rewriting the instruction to point at the exporter's slot, so it stays live and costs the same as a module's own variable.

Add it to your project with `stet add PATH_TO_THIS_FOLDER local/lazylink`, and put `may use Random` below its entry in your package.stet.

```stet
import local/lazylink { ModuleBuilder, Runtime }

fn main() {
  var config = ModuleBuilder(:late)  // Its setup waits until one of its exports is used.
  rate = config.variable("rate")
  config.set_setup([:int(0, 7), :store(rate, 0), :ret(0)])
  config.export_as("price", rate)

  var app = ModuleBuilder()
  price = app.import_name("config", "price")
  app.export_as("cost", app.function("cost", 1, [:load(1, price), :multiply(0, 0, 1), :ret(0)]))

  var runtime = Runtime()
  runtime.add("app", app)
  runtime.add_bytes("config", config.to_bytes())
  Console.print("{runtime.call("app", "cost", [:int(6)])}")
  for event in runtime.take_trace() { Console.print("{event}") }
}
```
```text
42
need app: the host asked for it
open app
skip config: app imports it, but it's late
start app
finish app
decode app.cost: the host called it
need config: app.cost used config.price
open config
start config
finish config
link config.price to config.rate: app.cost used it
```

demo/main.stet also shows forwarding, a cycle and an ambiguous name. Build it with `stet build demo/main.stet -o tmp/demo`, and run `tmp/demo`.

## Calls
| ModuleBuilder | |
|-|-|
| `variable(name)`, `function(name, arity, code)` | Return a symbol that code can load and the module can export. For recursion, use `declare` and then `define`. |
| `import_name(module, name)` | Returns a symbol for another module's export, which is read-only. |
| `import_module(module)` | Imports a module just for its setup. |
| `export_as(name, symbol)` | Exports under any name. Exporting an import forwards it. |
| `forward_all(module)` | Forwards each of that module's names that this one doesn't export itself. |
| `set_setup(code)`, `to_bytes()` | Set the code that initializes the module, and write the module out. |

| Runtime | |
|-|-|
| `add(name, builder)`, `add_bytes(name, bytes)` | Add modules, in any order. |
| `call(module, name, arguments)`, `get(module, name)` | Use an export, after any setups that it needs. |
| `link(module, name)`, `read(link)`, `call_function(id, arguments)` | Look a name up once, and use it many times. Another runtime's link is refused with `:foreign_link`, and its function with `:foreign_function`, even as an argument. To tell them apart, each runtime draws a 63-bit number from `Random`, which is the only port that the package uses. |
| `initialize(module)`, `status(module)` | Run a module's setup now, and ask how it went. |
| `add_host_module(name, module)`, `store(module, name, value)` | Add a module of your own, and change one of its variables. |
| `set_step_limit(steps)` | Limits the steps of each later request, or with `none`, removes the limit. |
| `take_trace()` | Returns the events since it was last called, as values that also print. |

Calls fail with a `lazylink.Error` (engine/errors.stet), and the runtime stays usable afterward.

## Host modules
A `HostModule` has your own functions and variables, which scripts import like any others. The functions' code is a `Host` that you give to the runtime. It's passed the runtime, so it can make any request of it, and its own state is `runtime.host`. It uses your program's console and files, and the package needs no grant for that.

```stet
import local/lazylink { Error, Host, HostCall, HostModule, ModuleBuilder, Runtime, Value }

data Shell { calls: Int = 0 }

Shell is Host {
  // allow(may-not-terminate): the runtime lets at most 200 host calls be in progress.
  fn answer(edit runtime: Runtime<Shell>, call: HostCall) -> Value fails Error {
    runtime.host.calls += 1
    if call.function.name == "print" {
      Console.print("{call.arguments[0]}")
      return :nil
    }

    // This is twice(f, x). It calls back, and passes any error on.
    :function(f) = call.arguments[0] else fail call.refusal("that isn't a function")
    once = runtime.call_function(f, [call.arguments[1]])
    runtime.call_function(f, [once])
  }
}

fn main() {
  var sys = HostModule()
  sys.function("print", 1)
  sys.function("twice", 2)
  sys.variable("start", :int(3))

  // The setup is print(twice(square, start)).
  var app = ModuleBuilder()
  square = app.function("square", 1, [:multiply(0, 0, 0), :ret(0)])
  app.set_setup([
    :load(0, app.import_name("sys", "print")),
    :load(1, app.import_name("sys", "twice")),
    :load(2, square),
    :load(3, app.import_name("sys", "start")),
    :call(1, 1, 2),
    :call(0, 0, 1),
    :ret(0),
  ])

  var runtime = Runtime(host: Shell {})
  runtime.add_host_module("sys", sys)
  runtime.add("app", app)
  runtime.initialize("app")
  _ = runtime.call("sys", "twice", [:nil, :nil]) catch error { Console.print("{error}") }
  Console.print("{runtime.host.calls} calls")
}
```
```text
81
in sys.twice: the host refused: that isn't a function
3 calls
```

demo/plugins.stet loads plugins from inside a setup. Run it with `stet run demo/plugins.stet`.

- **Calls.** `call.function` has the module and the name that you declared, however the script came by it, and there are always as many arguments as you declared. If you refuse a call, or answer with another runtime's function, whoever made it gets an ordinary error. A `Runtime()` that was given no host refuses every call. Don't assign to `runtime` itself in `answer`, which panics.
- **Variables.** `store` takes the host module's own name, and fails with `:not_a_host_variable` for a function or for any other module. Another runtime's function is refused as a stored value, and a module that has one as a first value isn't added.
- **Setups under way** are treated as in a cycle. Their status is `:waiting` or `:running`, initializing them does nothing, and their functions and stored variables can be used. A cycle steps from a host module to whichever module your request named or reached.
- **An error ends only your request,** and fails only the setups that it began, with their importers. Catch it to carry on, or fail with it to pass it on. An outer module that has yet to come to its import of a failed module still fails when it does.
- **If an outer setup fails later,** the modules that your request set up fail with it if they import it, as in a cycle, and the others stay ready. A link that you made to or through a failed module gives its error. So reading a link that was made during a setup looks at each module on its route.
- **Limits.** At most 200 host calls can be in progress. Each takes a register for each argument, or one if it has none, and `max_registers` covers inner and outer calls together. A call of a host function that does nothing takes about 100 ns.

## Stopping a script that runs too long
A runtime has no step limit until you set one. It counts steps and not seconds, so a run stops at the same place every time.

```stet
import local/lazylink { ModuleBuilder, Runtime }

fn main() {
  var app = ModuleBuilder()
  app.export_as("spin", app.function("spin", 0, [:jump(0)]))

  var runtime = Runtime()
  runtime.add("app", app)
  runtime.set_step_limit(1000)
  _ = runtime.call("app", "spin") catch error {
    if error is :fault(at) and at.fault is :step_limit_reached { Console.print("{error}") }
  }
}
```
```text
in app.spin: the step limit was reached
```

- **A step** is a call that a script makes, of any function, or a jump that it takes to the same or an earlier instruction. Nothing else counts, such as your own call, starting a setup, decoding or linking.
- **Each request** may take as many steps as the limit, which can be 0. `initialize`, `get`, `link`, `call` and `call_function` are each one request, and the steps of the setups that it needs count too. Setting, changing or removing the limit only affects later requests, even from a host function.
- **The step that would go over isn't taken.** Its error names the function that tried it, and comes before any other that the step would have given. What the script had stored stays stored.
- **A setup that's stopped fails for good,** with its importers, since it can't run twice. That's so even if the request had used most of its steps elsewhere, and even if you then remove the limit.
- **A host function's request has the whole limit,** and neither uses nor renews the steps of the requests around it. So a setup that loads a plugin can carry on when the plugin is stopped.
- **But the inner requests share 100 times the limit.** Once the requests inside the outermost limited one, at any depth, have together taken 100 times its limit, each further limited request inside it starts with no steps. Those already under way keep theirs. So all of them take at most 301 times the largest of their limits, even if a host function calls back and ignores every error. A sound plugin that's loaded after that point fails for good if its setup takes a step.
- **The limit doesn't stop your own code.** A host function that repeats a callback until it succeeds never ends, and nor need a request that you make with the limit removed. Nor does it bound the time of one step, or of the code between two.

## Stopping a text that grows too long
A join whose result would be longer than 67,108,864 bytes isn't made. It gives an ordinary error, whose fault is `:text_too_long`, as in `in app.f: the text would be too long`. `Runtime(max_text_size: n)` chooses another size, which can be 0. It applies with or without a step limit.

- **It only applies to joins.** A constant, or a text that you give to a script, can be longer.
- **It doesn't bound all of a script's texts together.** Each variable, and each register of a call in progress, can hold one of that size. So a recursion that passes a growing text inward holds every version of it, and can still use up your memory. A call's texts are let go when it ends.

## How modules behave
- **Order.** A module's imports are set up before it, depth first, in the order that it first mentioned them. An import that's already on its way is passed over, so the module that a cycle is entered by comes last. If a setup in a cycle uses a module whose turn hasn't come, that module is set up then.
- **Late modules** are passed over too. One is set up, with its own imports, when a name that it exports or forwards is first used, or when the host asks. If the host's name only leads to it or through it, the trace gives the module and the name that the host used, as in `need config: the host used index.rate`. That `Reason` is `:host_used`.
- **Reading too early.** Functions can be used before their module's setup has run. A variable can't be read until something is stored in it. The error is `:uninitialized` and names the cycle, or is `:unset` if the setup finished without storing anything.
- **Following a cycle.** It lists each module that forwarded the variable, or a function that was called on the way, so each step is an import. The exception is a call of a function that the calling module only got as an argument, as a result or from a variable. That's one step, straight to the function's module, which the caller may not import. Nor need a step out of a host module be an import.
- **Failure.** A setup runs at most once. If it fails, its importers fail with the same error, even those in its cycle that had finished. A late module doesn't take its importers with it, but they get its error whenever they use it.
- **A link can be traced again.** A setup that fails undoes the links that were made while it was in progress, even those of a sound module that it called. Each is made again when it's next used, with another `link` event.
- **Names.** A name that leads to two different variables or functions is `:ambiguous`, even if one module exports both. That and `:missing_export` are reported when the name is used.

## The bytecode
It's a register machine, and format/code.stet lists its instructions. A value is nil, a Bool, a 64-bit integer, a text or a function. Overflow and wrong types are errors, and division rounds toward 0. A call has up to 256 registers. `Runtime(max_registers: n)` limits the registers of all the calls in progress, to about 4 million by default, which stops a runaway recursion. That covers the whole runtime, so a late setup that runs out of registers fails for good like any other, even where its callers had used most of them. A step limit stops an endless loop, and a text has a largest size, but nothing limits all of a script's memory or time, so this isn't a sandbox. Nor is there a checksum, so damage that leaves a module valid just runs, and may give a wrong answer or, with no step limit, never end.

A module's bytes are `LZLK`, the version 1, and a flag that says it's late. Five tables follow, each after its count, and then the setup's body. A flag is a byte that's 0 or 1. Numbers are LEB128, and names and bodies have their size in front.

| Table | Each entry |
|-|-|
| Dependencies | A module's name, and a flag that says all of its names are forwarded |
| Imports | A dependency's position, and a name |
| Variables | A name |
| Functions | A name, and a body, which is a byte for the arity and then instructions |
| Exports, sorted by name | A name, and a symbol: 4 times its position, plus 0 for a variable, 1 for a function or 2 for an import |

## Speed
These are from one core of a shared machine, where they vary by a fifth from run to run.

bench/application/main.stet starts an application of 20,000 modules (128 MB), which import through package indexes, and makes 100,000 calls by name. Those decode 108,000 functions, link 142,000 imports and run 62 million instructions. A round takes about 0.9 s:

| | |
|-|-:|
| Copying and adding the modules | 35 ms |
| The entry point, which sets up most of them | 60 ms |
| The 100,000 calls | 730 ms |
| Taking the trace's 366,000 events | 55 ms |

bench/main.stet times other shapes:

| | |
|-|-:|
| Adding 20,000 modules that are in memory, with a million functions in 184 MB | 4 ms |
| The first call, if they're all late | 0.04 ms |
| The first call, if they all have to be set up | 40 ms |
| Looking up, decoding and calling every function | 0.75 s |
| A loop of four instructions that reads its own variable, or an imported one | 9 ns a pass |
| Linking every name of a module that forwards 20,000 others | 15 ms |
| Linking a name through a chain of 200,000 modules | 0.13 s, or 0.3 s if they're late |

A module that forwards others in bulk gets an index of all the names that it reaches, once its searches have cost as much as making one. A lookup then takes about as long as its route. Where each module is asked too seldom for that, a table of who exports what lets a search stop at a name's only exporter, so it only asks the modules that are as near as that one. 20,000 modules that each forward four others, and call through them, start in about 0.2 s. These can still be slow:
- A name that's many forwards away, when it's asked of many different modules. Those 20,000 take 0.7 s if each name is four forwards away, and 10 s if it's six.
- A search can't stop early above a forwarded module that nothing has opened, such as a late one that's hidden behind the exporter of every name that's asked for.
- A name that several modules export is looked for along every route to them, by each lookup. That's 0.6 ms if it comes through 4,000 folders.
- The indexes hold at most sixteen copies of the opened modules' names and forwards. Past that they're dropped and earned again, so it's slow to use dozens of packages in turn that all forward the same very large modules.
- A lookup that comes to a malformed or missing module meets it again each time. 20,000 lookups through an index take 9 s if a module of 20,000 functions behind it is damaged.
- A name that a long chain of modules passes on, and that each of them uses, takes its whole route each time. That's 16 s for a chain of 20,000.
- Names are found by a hash that isn't secret, so modules could be written to make lookups slow.

So can these, which aren't lookups:
- Links are made again after each failed setup. 2,000 plugins that call a function with 1,000 imports, and then fail, leave 2 million events in the trace.
- The runtime holds an error once, however many modules fail with it, but each request that fails gives you a copy. 10,000 failures with an ambiguous name of 10,000 sources take 4 s.
- A join copies both texts, so building a long one from many short pieces is quadratic. 20,000 lines that make 1 MB take 0.7 s.

package.counts has the application's branch counts, which only affect speed. To take them again, run `stet build bench/application/main.stet -o tmp/app --profile --for-package -- tmp/app 2`.

## What's proved and what's tested
The proofs are about the code that the package runs, but each covers one part of it, such as the decoder or one step of linking. These gaps apply to every rule:
- That your calls in lazylink.stet put those parts together rightly is only tested.
- Most proofs say what can't happen. That a valid program gets its answer, and not an error, is only tested.
- No proof covers running out of memory, or how long a call takes.

### Bytes that break the format give an error, and never a crash
**Proved, whatever the bytes are:**
- Reading a module's header and tables, and searching its exports, can't panic. Every name that's read is UTF-8, and every export and import refers to something that the module declares.
- Decoding a function ends, can't panic, and leaves earlier functions alone.
- Code that the decoder accepts can't jump out of its function or into the middle of an instruction, or run past its end. It only names its own call's registers, and its own module's variables, functions and imports.
- The interpreter can't panic on that code, even after imports are linked and unlinked. A call's registers start as nil, apart from its arguments.

**Checked on every call:** that the positions which the linker gives those parts are in range. One that wasn't would panic.

**Only tested:**
- that linking, the indexes of forwarded names, the trace and host calls never panic
- that the linker tells the decoder rightly which variables, functions and imports are the module's own
- which modules and functions are accepted
- that a jump lands on the instruction that it named, and what the instructions compute

### The other rules
**A setup runs at most once.**
- Proved: a module's status never goes backward.
- Checked on every call: a module only starts running from `:waiting`.
- Only tested: that its setup's code is run just once, at that point.

**Every importer of a failed module gets the same error.**
- Proved: a module's error never changes. You get it if you name that module to `initialize` or `link`. Unless the module is late, so does an importer that comes to it.
- Proved: when a request fails, its unfinished setups fail with the same error, and so do the importers that the runtime has noted for them. Reading a link fails if a module that it lists has failed.
- Only tested: that the runtime notes the right importers, and that a link lists the right modules. That using an import, a forwarded name or a function of a failed module gives its error, even if the import was linked before the failure.

**An import shows the exporter's current value.**
- Proved: a linked import reads the variable itself, and not a copy. A script's read gives what the variable holds now, and a store changes that variable and no other.
- Proved: your `store` only succeeds for a host module, and stores nothing if it fails. Looking a module up by name never gives a different one.
- Only tested: that an import is linked to the right variable, and that a module which was added is found. The values that you read, and the texts that you store.

**Setups run in order, and nothing is done before it's needed.**
- Proved: setup goes from each of a module's imports to the next, and only starts the module after the last. A late import is passed over, and any other that hasn't been started comes next.
- Proved: adding a script's module opens, decodes and runs nothing. Searching for a name decodes, links and sets up nothing. The interpreter only asks for a function or an import when it comes to it.
- Only tested: that no import is left out, the order of a whole program's setups, and the trace.

**Reading too early gives an error that names the cycle.**
- Proved: a variable that has no value can't be read or linked to, and one that has a value never loses it. While a module's setup is unfinished, the error for its variable has a cycle that begins and ends with that module.
- Only tested: that a variable starts with no value, and that the error is about the variable that was read.

**A name with two sources is ambiguous.**
- Proved: looking in one module finds all of its exports of the name, and no others. A search never chooses between two variables or functions of the modules that it asked.
- Only tested: that it asks every module that the name could come from, including when it uses an index, takes a shortcut or stops at a name's only exporter. That the error is `:ambiguous`, and lists the sources.

**Another runtime's links and functions are refused.**
- Proved: a link or a function that has another runtime's number is refused, including as an argument or as a host function's answer. A `call_function` that's refused for this changes nothing.
- Only tested: that it's refused as a host variable's value, and that what a runtime gives out has its own number. Two runtimes draw the same number with a chance of 1 in 2^63.

**You can follow a reported cycle, and explaining it does no other work.**
- Proved: explaining a cycle decodes, links and sets up nothing.
- Only tested: the modules between the cycle's two ends, and that explaining it opens nothing. Speed is only measured, by the programs in bench/.

**The trace only says that you asked for a module if you named it.**
- Proved: the runtime never records that reason for another module, or for a `call_function`.
- Only tested: that `take_trace` reports what was recorded, and the other reasons.

**Each host call reaches your code once, and gets its own answer.**
- Proved: handing your answer to the script changes no variable, and no call but the innermost. The runtime's list of host calls in progress never has more than 200.
- Only tested: that each call reaches you once and in order, that the innermost call is the one that asked, and that 200 are allowed.

**An error in a host function's request ends only that request.**
- Proved: cleaning up after the error keeps the calls and setups that the runtime had noted as already in progress. It only fails the request's own unfinished setups, and modules that came to an import since the first of those was needed.
- Only tested: that the runtime noted them rightly, that the request left them alone while it ran, and that no outer setup is among the modules that fail.

**With a step limit, an endless script stops.**
- Proved: whatever the code is, the interpreter can't run forever on the steps that it has, and never gains any. Beginning a request puts aside the steps of the one around it, and ending it restores those. Making and answering a host call leave the steps alone.
- Only tested: that each of your calls begins and ends just one request, and that a whole request ends, with its setups, links and host calls.

**A request that stays within the limit behaves as with none.**
- Proved: the interpreter only gives the limit's error when it has no step left. Setting the limit changes nothing else, such as the steps of a request in progress.
- Only tested: what counts as a step, and that the answer and the trace are the same as with no limit.

**The outermost limited request and the limited ones inside it take a fixed multiple of their largest limit.**
- Proved: a limited request starts with the whole limit, or with no steps if the runtime has counted 100 times the outermost limit inside that request. Starting an inner request never resets that count.
- Only tested: that the count is right, that it's the outermost limited request's, that a request is rightly taken to be inside that one, and so the bound of 301 itself.

**No join makes a text longer than the runtime's size.**
- Proved: a join only makes a text that's within the size that the interpreter holds, and always joins two texts that fit.
- Only tested: that this is the size that you chose, that a refused join gives `:text_too_long`, and that a join of other values is made if it fits.

### The tests
- 10,000 random programs have to give the same answers, statuses, order of setups and reasons for them as a model that has no bytecode, slots or links (tests/model.tests). They have missing and damaged modules, modules added between calls, functions held in variables and the host's links. Each reported cycle has to be the way that the read was really reached, and nothing may be opened, decoded or linked before the model needed it.
- Another 10,000 have a host module, whose functions make random requests up to three deep, and then answer, refuse or pass an error on. The model has to agree on each call that reaches the host, and on the answer and every status after each inner request.
- Another 5,000 have step limits, which the host sets, changes and removes between and during requests.
- 300 drawn scripts and hosts that call each other back have to take at most 301 times their largest limit, and stop just where they do on the untuned runtime (tests/inner_steps.tests).
- In 5,000 chains of calls, with laps, shared forwarders and links that a failure undid, the cycle has to give the route of each call (tests/call_routes.tests).
- Another 2,000, which use every instruction, have to give the same answers, errors and trace as the untuned runtime in tests/plain/, and so do 2,000 with host modules that call back, and 2,000 with loops and step limits. A fifth of them have a small size for texts.
- So do 600 deep and wide trees of forwards, on both sides of the counts of exports and renames at which a lookup changes its method (tests/drawn/thresholds.tests), and 2,000 tangles that have many routes to each module.
- 1,000 programs with loops have to give the same answers and trace with a limit as with none, until it's first reached.
- On drawn packages, the modules that lookups ask and the items that indexes hold are counted, and have to stay in proportion to the program's size and the routes' lengths. On drawn webs of forwards, a name with one exporter may only cost the modules near it (engine/runtime.tests).
- In 1,000 drawn programs, the interpreter may keep no text of a call that has ended, nor one that was overwritten before the last call or long join (engine/machine.tests).
- A recursion that builds a text, and plugins that fail with large errors, run under limits on memory (tests/memory.tests and test/large_errors.stet).
- Names with the same hash are tried as modules, as exports and in an index.
- 100,000 random bodies have to be accepted or refused just as they are by the decoder in tests/plain/.
- A sample module is run with each byte changed to every value, under a step limit.

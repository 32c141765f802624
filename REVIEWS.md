# Reviews

## 2027-01-07, at 0ade4d5
I called the package from a separate project, built with `stet build`. I found one bug, which is about speed, and no wrong answer or panic.

### Bug: start-up takes minutes when many modules forward the modules that they import
**Input.** 20,000 small modules, in 20 levels of 1,000. Each exports one function, and forwards all of four modules in the level below. Its setup calls one function through each of those four. Every name has one exporter, which is a direct source of the module that it's imported from.

```stet
wide = 1000
var runtime = Runtime(), app = ModuleBuilder()
for level in 0..20 {
  for k in 0..wide {
    var m = ModuleBuilder(), setup = List<Instruction>()
    m.export_as("f{level}_{k}", m.function("f", 0, [:ret(0)]))
    for d in 0..4 {
      j = (4 * k + d) % wide
      if level >= 1 { m.forward_all("m{level - 1}_{j}") }
      if level >= 2 {
        f = m.import_name("m{level - 1}_{j}", "f{level - 2}_{4 * j % wide}")
        setup.extend([:load(0, f), :call(0, 0, 0)])
      }
    }

    m.set_setup(setup + [:ret(0)])
    runtime.add("m{level}_{k}", m)
    app.import_module("m{level}_{k}")
  }
}

runtime.add("app", app)
runtime.initialize("app")
```

**The right answer** is to finish in about a second. SPEC.md is about starting large applications quickly, and this has as many modules as README.md's benchmark. It links 72,000 imports, each through one forward. If they name the exporter itself, the same program takes 0.04 s. README.md's slow cases don't warn of it: no name is exported twice, no module is large, and the names are ordinary.

**What it did.** `initialize` took 88 s. With `wide` at 100, 250 and 500, it took 1 s, 7 s and 26 s, so twice the modules take nearly four times as long. Other shapes of 20,000 modules:

| Shape | Time |
|-|-:|
| The same, with each module's four sources drawn at random | 266 s |
| That, in 40 levels of 500 | stopped at 400 s |
| That, in 10 levels of 2,000 | 5 s |
| A row, where each forwards the four before it, and calls four functions through the last of those | 51 s |

### For the owner to decide
README.md or NOTES.md names each of these gaps. I tried them, and they could hurt a user.
1. **A plugin can still hang the program under a step limit, if a host function calls back.** This is NOTES.md's open question. Should inner requests also use the outer one's steps, or share an overall limit?
   - `sys.try(f)` calls `f` and ignores its error. With a limit of 3, `f() { loop { sys.try(f) } }` was still running when I stopped it after 30 s, though rule 14 says that it stops.
   - README.md's advice to refuse deep nesting isn't enough by itself. With a limit of 1,000 and only two inner levels, that script made 125 million host calls in 13 s. With three, I stopped it after 30 s.
   - Nor is passing every error on. With a limit of 2, `f(n) { if n > 0 { sys.apply(f, n - 1); sys.apply(f, n - 1) } }` made 34 million host calls for `f(24)`, and that doubles with each `n`.
   - A host function that repeats a callback until it gives true is never stopped, since each call is a new request.
2. **A runaway script can use up the memory before it uses up its steps.** With a limit of 30, a loop that joins a text to itself took 3 GB, and each further step doubles that. With a limit of 50,000, `f(s) { f(s + "x") }` took 1.3 GB. With 100,000, a loop that appends a short line took 9 s. The ticket leaves texts unlimited, but these are ordinary mistakes in a plugin. Should they have a limit?
3. **One plugin can break a sound late module for everyone.** With a limit of 1,000, a plugin looped 1,001 times, and was then the first to read `lib.x`, whose setup makes one call. `lib` failed for good. Another plugin then got `in lib.<setup>: the step limit was reached`, even with the limit removed, and that error doesn't name the plugin at fault. A deep recursion does the same with `max_registers`. Should a setup have its own allowance?
4. **Adding a missing module doesn't help an importer that has been tried.** After I added `lib`, `initialize("app")` still gave `app needs the module lib, which hasn't been added`. Since `app` can't be replaced, only a new runtime recovers, though its setup never ran.
5. **Two mistakes give a wrong value and no error.** One changed byte made a function return 6 for 7, since there's no checksum. And a symbol of another builder exports whichever variable this module has at that position.
6. **A name that's exported twice on the way is slow at every lookup.** `core` forwards all of `impl`, and also forwards `impl.log` by name. Through 4,000 folders that each forward `core`, 20,000 calls of `log` by name took 6.6 s, against 4 ms for another name.

### What else I tried, and found right
- README.md's three examples print what it says.
- Fibonacci through a late forwarder, with a limit of just the calls that it needs, one fewer and one more. Limits of 0 and 1 on jumps to themselves, jumps that aren't taken and jumps after a comparison.
- Arithmetic on the lowest integer, texts of 30 and 31 bytes, register 255, and a host function with 255 arguments.
- Names that are empty, `<setup>` or 80,000 bytes long, or have a NUL, a dot or a combining accent, through modules that forward themselves.
- A module cut short at every length, an empty body, and jumps out of range.
- A function and a setup with 500,000 imports (0.4 s). One index of 20,000 modules that's flat, doubled, circular or has a shared name (under 0.1 s), or has a missing source (1.7 s for 20,000 errors).
- README.md's other slow cases were mild: 100 packages that forward the same 5,000 modules (0.4 s for 20,000 calls), and 20,000 module names chosen to crowd the hash table (1.2 s).

### What's called proved
In a copy, I made these five slips together. `stet prove` still proved all 390 claims, though the tests failed. README.md now lists each as only tested.
- A setup is entered twice.
- A name that leads through a failed module doesn't give its error.
- Each module's first import is skipped.
- Variables start as nil, so an early read is no error.
- A name with two sources is reported as missing.

## 2027-01-07, at 5f79904
This second review looked where the first didn't: at memory, repeated failures, long runs and tasks. I called the package from a separate project, built with `stet build`. I found two bugs, both about memory, and no wrong answer or panic. The code hasn't changed since the first review, so its bug is still open.

### Bug 1: a recursion that returns a 1 MB text takes 10 GB
**Input.** `report(n)` returns an empty text if `n` is 0, and otherwise `report(n - 1)` joined to a line of 50 bytes.

```stet
var app = ModuleBuilder()
report = app.declare("report")
app.define(report, 1, [
  :int(1, 0), :equal(1, 0, 1), :jump_unless(1, 5), :text(0, ""), :ret(0),
  :load(1, report), :int(2, 1), :subtract(2, 0, 2), :call(0, 1, 1),
  :text(1, "x".repeat(50)), :join(0, 0, 1), :ret(0),
])
app.export_as("report", report)

var runtime = Runtime()
runtime.add("app", app)
_ = runtime.call("app", "report", [:int(20_000)])
```

**The right answer** is the text, in about 10 MB of memory. The script ends, is far within `max_registers`, and never has a use for more than two long texts at once. The untuned runtime in tests/plain/ runs it in 10 MB and 1.2 s. This isn't the first review's gap 2, where a runaway script really holds that much text.

**What it did.** It gave the right text, but took 9.9 GB and 5.3 s. Twice the lines take four times the memory, so a machine with 8 GB hasn't room for this one.

| Lines | The answer | By recursion | By a loop |
|-:|-:|-:|-:|
| 5,000 | 0.25 MB | 646 MB | 4 MB |
| 10,000 | 0.5 MB | 2,518 MB | 6 MB |
| 20,000 | 1 MB | 9,904 MB | 7 MB |

The memory was still held after the call had returned, until my next call. A script that called `report(10_000)` once, dropped the answer and went into its main loop held 2.5 GB for as long as that ran.

### Bug 2: one ambiguous import takes 8 GB when 10,000 plugins fail with it
**Input.** An index forwards 10,000 modules that each export `version`, and `config` imports that name by mistake. The host starts 10,000 plugins that import `config`, and carries on past each failure.

```stet
count = 10_000
var runtime = Runtime(), index = ModuleBuilder(), config = ModuleBuilder()
for k in 0..count {
  var part = ModuleBuilder(), plugin = ModuleBuilder()
  part.export_as("version", part.function("version", 0, [:ret(0)]))
  runtime.add("part{k}", part)
  index.forward_all("part{k}")
  plugin.import_module("config")
  runtime.add("plugin{k}", plugin)
}

config.set_setup([:load(0, config.import_name("index", "version")), :ret(0)])
runtime.add("index", index)
runtime.add("config", config)
for k in 0..count { runtime.initialize("plugin{k}") catch _ {} }
```

**The right answer** is the same error for each plugin, in about 11 MB. That's what the program takes if the name is missing instead, or if the host asks for `config` itself 10,000 times. SPEC.md promises both the report of an ambiguous name and one error for every importer, in large applications. One wrong import shouldn't use up the machine's memory when the host keeps none of the errors.

**What it did.** It took 7.9 GB and 6 s. With `count` at 2,500 and 5,000, it took 0.5 GB and 2 GB, so it's quadratic too. A long cycle's error does the same: 20,000 modules that each import four at random, with an early read, took 2.2 GB when I initialized each in turn.

### For the owner to decide
These are in addition to the first review's six.
1. **Each failed setup makes a sound library link its imports again, and the trace repeats them.** `lib` was ready, and had a function that uses 1,000 imports. 2,000 plugins called it in their setups and then threw. That left 2 million events in the trace, and took 578 MB with taking it. engine/events.stet says that only first-use work is recorded, and README.md doesn't say that a `link` event can repeat. Should it?
2. **A damaged module behind an index is slow at every lookup.** With a late module of 20,000 functions that lacked its last byte, one call of each through an index took 8.8 s to give 20,000 errors. README.md's slow cases don't list it.
3. **A name that's passed on by a long chain of modules, which all use it, is quadratic.** README.md says that a lookup takes as long as its route. A chain of 5,000 took 0.8 s to start, and one of 20,000 took 16 s. A bushy tree of 20,000 took 0.1 s, so few real programs would meet this.

### What else I tried, and found right
- The project's own comparisons, on new seeds: 300,000 programs against the model, and 60,000 programs and 40,000 tangles of forwards against the untuned runtime.
- A main loop in a setup, with 10 million host calls that each stored a long text and caught an early read's error. It stayed under 2 MB, and the trace had 7 events.
- 200 nested host calls that each wait, in 50 tasks at once with a runtime each, and in `tasks.isolated`. Each gave `:too_many_host_calls`, and then allowed 200 again.
- A setup with 20,000 imports that loads 20,000 plugins, which all read it too early (1.2 s).
- 100,000 calls by name through an index of 20,000 modules that share 30 other names (0.14 s).
- Both demos build and run by README.md's commands.

As the issue asked, I didn't go through what README.md calls proved.

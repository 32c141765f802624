# Reviews

## 2027-01-07, at 0ade4d5
I called the package from a separate project, built with `stet build`. I found one bug, which is about speed, and no wrong answer or panic.

### Bug: start-up takes minutes when many modules forward the modules that they import
**Input.** 20,000 small modules, in 20 levels of 1,000. Each exports one function, and forwards all of four modules in the level below. Its setup calls one function through each of those four. Every name has one exporter, which is a direct source of the module that it's imported from.

```stet
wide = 1000
var runtime = Runtime(), app = ModuleBuilder()
for level in 0..20 {
  for k in 0..wide {
    var m = ModuleBuilder(), setup = List<Instruction>()
    m.export_as("f{level}_{k}", m.function("f", 0, [:ret(0)]))
    for d in 0..4 {
      j = (4 * k + d) % wide
      if level >= 1 { m.forward_all("m{level - 1}_{j}") }
      if level >= 2 {
        f = m.import_name("m{level - 1}_{j}", "f{level - 2}_{4 * j % wide}")
        setup.extend([:load(0, f), :call(0, 0, 0)])
      }
    }

    m.set_setup(setup + [:ret(0)])
    runtime.add("m{level}_{k}", m)
    app.import_module("m{level}_{k}")
  }
}

runtime.add("app", app)
runtime.initialize("app")
```

**The right answer** is to finish in about a second. SPEC.md is about starting large applications quickly, and this has as many modules as README.md's benchmark. It links 72,000 imports, each through one forward. If they name the exporter itself, the same program takes 0.04 s. README.md's slow cases don't warn of it: no name is exported twice, no module is large, and the names are ordinary.

**What it did.** `initialize` took 88 s. With `wide` at 100, 250 and 500, it took 1 s, 7 s and 26 s, so twice the modules take nearly four times as long. Other shapes of 20,000 modules:

| Shape | Time |
|-|-:|
| The same, with each module's four sources drawn at random | 266 s |
| That, in 40 levels of 500 | stopped at 400 s |
| That, in 10 levels of 2,000 | 5 s |
| A row, where each forwards the four before it, and calls four functions through the last of those | 51 s |

### For the owner to decide
README.md or NOTES.md names each of these gaps. I tried them, and they could hurt a user.
1. **A plugin can still hang the program under a step limit, if a host function calls back.** This is NOTES.md's open question. Should inner requests also use the outer one's steps, or share an overall limit?
   - `sys.try(f)` calls `f` and ignores its error. With a limit of 3, `f() { loop { sys.try(f) } }` was still running when I stopped it after 30 s, though rule 14 says that it stops.
   - README.md's advice to refuse deep nesting isn't enough by itself. With a limit of 1,000 and only two inner levels, that script made 125 million host calls in 13 s. With three, I stopped it after 30 s.
   - Nor is passing every error on. With a limit of 2, `f(n) { if n > 0 { sys.apply(f, n - 1); sys.apply(f, n - 1) } }` made 34 million host calls for `f(24)`, and that doubles with each `n`.
   - A host function that repeats a callback until it gives true is never stopped, since each call is a new request.
2. **A runaway script can use up the memory before it uses up its steps.** With a limit of 30, a loop that joins a text to itself took 3 GB, and each further step doubles that. With a limit of 50,000, `f(s) { f(s + "x") }` took 1.3 GB. With 100,000, a loop that appends a short line took 9 s. The ticket leaves texts unlimited, but these are ordinary mistakes in a plugin. Should they have a limit?
3. **One plugin can break a sound late module for everyone.** With a limit of 1,000, a plugin looped 1,001 times, and was then the first to read `lib.x`, whose setup makes one call. `lib` failed for good. Another plugin then got `in lib.<setup>: the step limit was reached`, even with the limit removed, and that error doesn't name the plugin at fault. A deep recursion does the same with `max_registers`. Should a setup have its own allowance?
4. **Adding a missing module doesn't help an importer that has been tried.** After I added `lib`, `initialize("app")` still gave `app needs the module lib, which hasn't been added`. Since `app` can't be replaced, only a new runtime recovers, though its setup never ran.
5. **Two mistakes give a wrong value and no error.** One changed byte made a function return 6 for 7, since there's no checksum. And a symbol of another builder exports whichever variable this module has at that position.
6. **A name that's exported twice on the way is slow at every lookup.** `core` forwards all of `impl`, and also forwards `impl.log` by name. Through 4,000 folders that each forward `core`, 20,000 calls of `log` by name took 6.6 s, against 4 ms for another name.

### What else I tried, and found right
- README.md's three examples print what it says.
- Fibonacci through a late forwarder, with a limit of just the calls that it needs, one fewer and one more. Limits of 0 and 1 on jumps to themselves, jumps that aren't taken and jumps after a comparison.
- Arithmetic on the lowest integer, texts of 30 and 31 bytes, register 255, and a host function with 255 arguments.
- Names that are empty, `<setup>` or 80,000 bytes long, or have a NUL, a dot or a combining accent, through modules that forward themselves.
- A module cut short at every length, an empty body, and jumps out of range.
- A function and a setup with 500,000 imports (0.4 s). One index of 20,000 modules that's flat, doubled, circular or has a shared name (under 0.1 s), or has a missing source (1.7 s for 20,000 errors).
- README.md's other slow cases were mild: 100 packages that forward the same 5,000 modules (0.4 s for 20,000 calls), and 20,000 module names chosen to crowd the hash table (1.2 s).

### What's called proved
In a copy, I made these five slips together. `stet prove` still proved all 390 claims, though the tests failed. README.md now lists each as only tested.
- A setup is entered twice.
- A name that leads through a failed module doesn't give its error.
- Each module's first import is skipped.
- Variables start as nil, so an early read is no error.
- A name with two sources is reported as missing.

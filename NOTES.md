# Notes

## Open questions about the spec
- **Who asks for a late setup?** Taken to be the module itself, for all of its importers. An importer can't defer a module that didn't ask.
- **What are "two different sources"?** Taken to be two different variables or functions. One variable that arrives by two routes isn't ambiguous.
- **What does the bytecode compute with?** The spec doesn't say. It has nil, Bools, 64-bit integers, text and functions. It has no lists or objects, can't catch an error, and can't call the host.
- **May the package use a port?** Two runtimes with the same history can only be told apart by something from outside, so `Runtime()` draws a random number. A project that already uses the package has to add `may use Random` to its entry, and `read` can now fail.
- **Should a late module fail for good because its first use was deep in a recursion?** Today it does. Its setup shares `max_registers` with the calls in progress, so if they've nearly used them up, it gets `:stack_full` for every later caller too. A separate allowance for each setup would avoid that, but the limit would no longer cover the whole runtime.
- **How much damage does rule 7 cover?** Taken to be damage that breaks the format. A changed constant gives a wrong answer, a changed jump can loop forever, and 148 bytes of joins take 1.5 GB. Stopping those needs a checksum in the format, and limits on steps and texts.
- **Should a broken forward be reported when another source has the name?** Today it isn't. If one source forwards `x` from a module that doesn't export it, and a second has an `x`, the second is used.
- **What does the trace give as the reason for a late module behind a forward?** For a host's request it says "the host asked for it", even though the host only named the forwarder. Naming that would change the public type `Reason`.

## Rules that must always hold
1. A module's setup never runs twice.
2. When a setup fails, everyone who imports that module gets the same error, every time.
3. An import always shows the exporter's current value, however it was renamed or forwarded.
4. Setups run in an order that I can predict from the imports, and nothing is decoded, linked or set up before it's needed.
5. I never get a value from an export that isn't initialized. I get an error that names the cycle.
6. A name that's forwarded from two different sources is reported as ambiguous, and never picked for me.
7. Damaged bytes give me an error, and never crash my program.
8. A link or a function from another runtime gives me an error, and never some other module's value.

## Other rules
- An import of a module that's missing or malformed fails the importer's setup for good, even if the module is added afterward. The host's own request for a missing module can be tried again.
- A module whose setup depends on two failed modules keeps the first error that it met.
- A builder's symbol is just a position in its tables, so one from another builder isn't refused, and means whatever this module has there.
- A module can't be replaced or removed once it's added.
- A setup that fails doesn't undo what it did to other modules' variables.
- A function that a failed module had already given away gives that module's error when it's called.
- A search for a name fails if it comes to a missing or malformed module, even if another has the name. Only the setups that were in progress fail for good.
- A module that exports one name twice, for different things, makes it ambiguous.
- If a name reaches its variable by several routes, only the late modules on the shortest one are set up. A tie goes to the route that's listed first.
- A reported cycle lists the modules that forwarded the variable, but not those that forwarded a function that was called on the way. A recursion's laps are listed once.

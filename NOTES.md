# Notes

## Open questions about the spec
- Should a limited request that's inside another also bound its own inner requests? For now only the outermost does, as the ticket's rule says, so rule 16 is about that one and the limited requests inside it. If a request with a limit of a million lowers the limit to 3 and calls a plugin, the plugin's requests can take 100 million steps, which is no fixed multiple of 3. Bounding each request would stop that sooner, but would also refuse steps that the ticket's rule allows.

## Rules that must always hold
1. A module's setup never runs twice.
2. When a setup fails, everyone who imports that module gets the same error, every time.
3. An import always shows the exporter's current value, however it was renamed or forwarded.
4. Setups run in an order that I can predict from the imports, and nothing is decoded, linked or set up before it's needed.
5. I never get a value from an export that isn't initialized. I get an error that names the cycle.
6. A name that's forwarded from two different sources is reported as ambiguous, and never picked for me.
7. Bytes that break the format give me an error, and never crash my program.
8. A link or a function from another runtime gives me an error, and never some other module's value.
9. I can follow a reported cycle: each step to another module is an import, a call of a function that came as a value, or goes from a host module to a module that my request named or reached.
10. Explaining a cycle opens, decodes, links and sets up nothing, and programs without a cycle are no slower.
11. The trace only says that the host asked for a module if I named that module.
12. Each accepted call of a host function reaches my code exactly once, in the order that the calls were made, and its answer goes to that call alone.
13. An error in a request that my code makes never ends a call or fails a setup that was already in progress, unless I pass it on.
14. With a step limit set, a script that would loop or recurse forever stops with an error.
15. A request that stays within the step limit gives the same answer and trace as with no limit.
16. The steps of a limited request and of the limited requests inside it, all together, are at most a fixed multiple of the largest of their limits.
17. No join makes a text longer than the runtime's size.

## Other rules
- A module itself asks to be late, for all of its importers. An importer can't defer one that didn't ask.
- Bytecode has no lists or objects, and can't catch an error.
- No answer, order or trace depends on a runtime's random number, which only tells runtimes apart.
- An import of a module that's missing or malformed fails the importer's setup for good, even if the module is added afterward. The host's own request for a missing module can be tried again.
- A waiting module fails when it comes to its import of a failed one, however that one failed.
- A late module that fails doesn't take its importers with it.
- A module whose setup depends on two failed modules keeps the first error that it met.
- A builder's symbol is just a position in its tables, so one from another builder isn't refused, and means whatever this module has there.
- A module can't be replaced or removed once it's added.
- A setup that fails doesn't undo what it did to other modules' variables.
- A function that a failed module had already given away gives that module's error when it's called.
- A search for a name fails if it comes to a missing or malformed module, even if another has the name. Only the setups that were in progress fail for good.
- If one search meets several missing or malformed modules, it may report any of them, but the same calls always give the same error.
- A forward of a name that its source doesn't export is passed over when another source has the name.
- A module that exports one name twice, for different things, makes it ambiguous.
- One variable or function that arrives by several routes isn't ambiguous. Only the late modules on the shortest one are set up. A tie goes to the route that's listed first.
- A reported cycle lists a recursion's laps once, and has no step for a call within one module. A forwarder that several different steps went through is listed for each. A host module that's only in a lap that's left out goes with it, like any other.
- If a module has ever used an import of a function, a cycle gives that import's route for any of its calls of the function. Of several that it has used, the first in its table is given.
- A host module is ready once it's added, and never fails. The trace only has links to it.
- I store into a host module's variable by that module's own name. Storing through a module that forwards it is an error, like storing into anything else.
- A host module whose first values include another runtime's function isn't added.
- A host function that refuses, or that returns another runtime's function, gives an ordinary error to whoever called it.
- At most 200 host calls are in progress at once. Each takes a register for each of its arguments, and at least one, from the same limit as every other call.
- An error in a host function's request fails only the setups that the request began, and their importers.
- If an outer setup fails, a module that a host function set up fails with it only if it imports it, as in a cycle.
- A link to or through a module that has since failed gives that module's error. Of several, it's the first on the name's route.
- A conditional jump on something that isn't true or false isn't taken, so it's no step, and gives its usual error even with no step left.
- For rule 15, a request only stays within the limit if those that its host functions make do too. One that started with no steps, and needed one, hasn't. A host function that catches the limit's error can answer differently.
- The steps of an unlimited inner request count toward the 100 times, though it's never stopped. Inside a request whose limit is 0, every limited request starts with no steps.
- A script can still use a text, and so it takes memory, while it's in a variable or in a register of a call in progress, even one that the call won't read again. One that's overwritten in a register is let go by that call's next call, long join or return.

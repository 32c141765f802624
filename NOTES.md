# Notes

## Rules that must always hold
1. A module's setup never runs twice.
2. When a setup fails, everyone who imports that module gets the same error, every time.
3. An import always shows the exporter's current value, however it was renamed or forwarded.
4. Setups run in an order that I can predict from the imports, and nothing is decoded, linked or set up before it's needed.
5. I never get a value from an export that isn't initialized. I get an error that names a cycle which I can follow: each step to another module is an import, a call of a function that came as a value, or goes from a host module to a module that my request named or reached. Explaining a cycle opens, decodes, links and sets up nothing, and a program without one pays nothing for it.
6. A name that's forwarded from two different sources is reported as ambiguous, and never picked for me.
7. Bytes that break the format give me an error, and never crash my program.
8. A link or a function from another runtime gives me an error, and never some other module's value.
9. The trace only says that the host asked for a module if I named that module.
10. Each accepted call of a host function reaches my code exactly once, in the order that the calls were made, and its answer goes to that call alone.
11. An error in a request that my code makes never ends a call or fails a setup that was already in progress, unless I pass it on.
12. With a step limit set, a script that would loop or recurse forever stops with an error. Only the outermost limited request bounds those inside it: its steps and those of the limited requests inside it, all together, are at most a fixed multiple of the largest of their limits. An inner request's limit, even a lower one, only bounds that request's own steps.
13. A request gives the same answer and trace as with no step limit, if it and those that its host functions make all stay within the limit. One that started with no steps, and needed one, hasn't stayed within it.
14. No join makes a text longer than the runtime's size.

## Other rules

### Modules and setups
- A module itself asks to be late, for all of its importers. An importer can't defer one that didn't ask.
- A module can't be replaced or removed once it's added.
- A builder's symbol is just a position in its tables, so one from another builder isn't refused, and means whatever this module has there.
- An import of a module that's missing or malformed fails the importer's setup for good, even if the module is added afterward. The host's own request for a missing module can be tried again.
- A module whose setup depends on two failed modules keeps the first error that it met.
- A setup that fails doesn't undo what it did to other modules' variables. A function that it had already given away gives its error when it's called.
- A link whose route has several failed modules gives the error of the first.
- A host module is ready once it's added, and never fails. The trace only has links to it.

### Names and cycles
- A search for a name fails if it comes to a missing or malformed module, even if another has the name. Only the setups that were in progress fail for good. If it meets several such modules, it may report any of them, but the same calls always give the same error.
- A forward of a name that its source doesn't export is passed over when another source has the name.
- One variable or function that arrives by several routes isn't ambiguous. Only the late modules on the shortest one are set up. A tie goes to the route that's listed first.
- A reported cycle lists a recursion's laps once, and has no step for a call within one module. A forwarder that several different steps went through is listed for each. A host module that's only in a lap that's left out goes with it, like any other.
- If a module has ever used an import of a function, a cycle gives that import's route for any of its calls of the function. Of several that it has used, the first in its table is given.

### Running code
- Bytecode can't catch an error.
- No answer, order or trace depends on a runtime's random number.
- A conditional jump on something that isn't true or false isn't taken, so it's no step, and gives its usual error even with no step left.
- The steps of an unlimited inner request count toward the 100 times, though it's never stopped. Inside an outermost limited request whose limit is 0, every limited request starts with no steps.
- A text in a register of a call in progress takes memory even if the call won't read it again. One that's overwritten there is let go by that call's next call, long join or return.

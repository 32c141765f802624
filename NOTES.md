# Notes

## Open questions about the spec
- **Who asks for a late setup?** Taken to be the module itself, for all of its importers. An importer can't defer a module that didn't ask.
- **What are "two different sources"?** Taken to be two different variables or functions. One variable that arrives by two routes isn't ambiguous.
- **What does the bytecode compute with?** The spec doesn't say. It has nil, Bools, 64-bit integers, text and functions. It has no lists or objects, can't catch an error, and can't call the host.

## Rules that must always hold
1. A module's setup never runs twice.
2. When a setup fails, everyone who imports that module gets the same error, every time.
3. An import always shows the exporter's current value, however it was renamed or forwarded.
4. Setups run in an order that I can predict from the imports, and nothing is decoded, linked or set up before it's needed.
5. I never get a value from an export that isn't initialized. I get an error that names the cycle.
6. A name that's forwarded from two different sources is reported as ambiguous, and never picked for me.
7. Damaged bytes give me an error, and never crash my program.

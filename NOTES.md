# Notes

## Open questions about the spec
- **How strict is "always passed along together"?** A group here is two or more values that some call hands on together, and that at least two functions could take. Other calls may pass unrelated values to those functions, and they build the struct on the spot.
- **What counts as a removed argument?** Each call to a function that takes a struct of n fields has n - 1 fewer arguments, even if it has to build the struct.
- **May exported functions change?** The spec only protects functions that satisfy an interface or are used as values. But the callers of a library's exported functions are out of sight, so those keep their signatures too.

## Rules that must always hold
1. Every function receives the same values as before.
2. Arguments with side effects run in the same order as before.
3. No parameter joins two bundles.
4. A function that satisfies an interface, or is used as a value, keeps its signature.
5. Of two groups that overlap, the one that removes more arguments is chosen first.
6. My package is never left broken: it's revised completely and still compiles, or it's left alone.

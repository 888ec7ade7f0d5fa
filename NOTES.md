# Notes

## Open questions about the spec
There are none.

## Rules that must always hold
1. Every function receives the same values as before, and arguments with side effects run in the same order.
2. No parameter joins two bundles.
3. A function that satisfies an interface, or is used as a value, keeps its signature.
4. My package is never left broken: it's revised completely and still compiles, or it's left alone. That goes for a run that finishes an earlier save too. It also goes for my real program, which my test files never make a run break or change.
5. No run changes which builds a file is in.
6. GOOS, GOARCH and `-tags` never change the outcome of a run.
7. A dry run changes no file of my module, and no run changes go.mod or go.sum, whatever my Go settings are.
8. Of two overlapping groups that a round finds, the one that removes more arguments is chosen first.
9. Unless I'm warned, the search has missed no group.
10. An unedited proposal, given back with the same options, revises my files exactly as a plain run would.
11. My choices are carried out whole or refused whole, and no other parameter is bundled. They can break no rule here but 8 and 9, which are about the search.
12. Every function listed under a starred struct takes it by pointer, and no other struct is taken that way. Only I add a star: a plain run and `--propose` never do.
13. A struct that's passed by pointer is never changed by the revised code, in the caller or in the function that's called.

## Other rules

### Finding and ranking groups
- Values are "always passed along together" if some call hands two or more on together, and at least two functions could take them. Any two or more of a group's values are a group too. Other calls may pass unrelated values to those functions, and they build the struct on the spot.
- A value is followed only where it's passed as a plain variable to a parameter of the identical type, and only to the first such parameter that's free.
- Each call to a function that takes a struct of n fields counts as n - 1 removed arguments, even if it has to build the struct. A function that takes a struct twice counts its calls twice, and so does a proposal.
- A round takes each group that shares no taking function with a better one, as they stand when it begins, and the next round weighs the rest again. So what's left of a loser may still be bundled, and a group that only another choice makes possible can lose to one that was chosen in the same round.
- Of two groups that remove as many arguments, the one with more fields wins, and then the one that's declared first.
- The search skips a combination of variables that are each in 200 others already. Its warning names the functions where any round skipped one, and not others that the same values would have reached. It's written with `--propose` too, and even if the run then fails.

### Functions that keep their signatures
- A function keeps its signature if it's called as `f(g())` with several results, is declared or called in a generated file, has no body, or has a directive such as `//go:linkname`.
- Files for other platforms or build tags, cgo files, assembly, the folder's .h files and external tests are never changed. The functions that they name keep their signatures, and so do those that a `//go:linkname` in the folder names.
- A method counts as satisfying an interface if it matches any one method of an interface that the package writes or imports.
- An exported method keeps its signature, even with `--exported`, unless it's in a program, its type can't get into an interface, and the folder has no unchecked or constrained files.
- A `func main` with only comments or lone semicolons, or with no body, has no statements. Only the one in this machine's build counts, and not one in a test.
- These count as having a call that means something else without the tests, or on another platform:
  - A function with a built-in name that's called from a file which may be built without it.
  - Both a test's stub and the method that it hides, if a real file uses that name for them.
  - A method that shares its name with an interface's method or a field that can be called, if a platform may decide which one a use means: the member is promoted or may be left out, or the type before the dot comes from a declaration that another build has its own of.

### Parameters that never become fields
- Unnamed, blank and variadic parameters stay out of every struct. So do a `context.Context`, one whose type has a type parameter, one that `:=` assigns to, and one that's passed a generic function.
- So does a struct from an earlier run, or a pointer to one, even if I added the `*` by hand. The struct is recognized by its comment, and the parameter by a type that's written as `shoot` or `*shoot`.
- So does a parameter whose address only another platform may take, even where a closer look would show no address. If another build declares its type too, or a part's, any method, slice, address or closure's assignment there counts. So does a method that another build may replace with a pointer method.
- The body of a `range` over a function isn't a closure, so it may assign to a parameter that's bundled.

### Tests and other platforms
- If the package is also read without its tests, whatever either reading forbids isn't done. A package that only compiles with its tests is still revised.
- If a platform or a tag decides which Go files the package has, its types may differ in another build. Then methods that share a name keep their signatures, an alias isn't identical to the type that it names, a type such as `[size]byte` isn't put in a field, and a variable counts as changing if it's sliced, has a method called on it or has a part assigned to.

### The revised code
- A function that has no place for a struct that keeps every call's side effects in order keeps those parameters.
- Variables that never change, and that several calls pass, are put in one struct just after the last is declared, as in `booked := &shoot{…}` for a starred one. Otherwise each call builds its own.
- A struct is declared above the first function that takes it, in a file that's in every build that needs it, and a group with no such file is skipped. Constraints are compared by the parts that `&&` joins, so `linux` is known to cover `linux && amd64` and a_linux_test.go, but `unix` isn't known to cover `linux`.
- Unless I name them, a field has its value's commonest name, and a struct is named after its first two fields. It's then exported only if an exported function of a library takes it.
- Without `as`, a struct's variable is `params`, or else it's named after the first two kept fields. A name is taken in a function if its declaration has that word anywhere, or one of the new structs has that name. Of two structs that want one name there, the one that's first in the report gets it.
- A function counts as changing a value of a starred struct if it assigns to the parameter or to a part of it that isn't behind a pointer, anywhere in its body. Its copy is named after the variable, with a number if that's taken.
- Only the files that change are formatted and saved. Unlike gofmt, a run adds no `//go:build` line above a `// +build` that asks for a version of Go, since the file would then be compiled as that version.
- An import that's no longer used is dropped, or made blank if nothing else imports that package or a directive in the file needs it.
- A revised file with a misplaced `// +build` or `//go:build` line is refused, unless that line only repeats what the file's name or its heeded lines ask. They're compared by the parts that `&&` joins, so a misplaced `linux darwin` in a_linux.go is refused too.
- A dry run, or `--propose`, also fails if the revision wouldn't compile.

### Choices
- Choices are checked after an interrupted save is finished, so wrong ones don't stop that. They're also checked after the package is, so one that doesn't compile exits with 1 whatever they say.
- Bytes that aren't UTF-8 matter only outside a comment.
- Several functions may be named `_`. In a proposal and in choices the second is `_@2`, the third `_@3`, and likewise `Studio._@2`.
- One function's two lines are placed in the order of its parameters, as in a plain run, even if the upper line only fits after the lower. Only if that has no room for both are they placed as written, and the first that doesn't fit is at fault.
- A struct's line isn't blamed for what a faulty line below it might mend. A misspelled or malformed line counts as one of its functions, and as one whose file might hold it. A malformed line with a `{` and no parenthesis counts as the next struct's. An exported function that keeps its signature doesn't make the struct need exported names.
- A line still needs a word for each dropped column, and any word will do, as in `f(a, *, *, b)`. A second star is at fault only on a struct's line, outside its comment.
- A name is legal if Go accepts it there. So a struct can't be `_` or `init`, and its variable can't be `_`. A field or a variable may have a built-in name.
- A struct's name is also taken if an import gives it to a file that's built here.

### Saving
- Nothing is saved if a source file is edited during the run.
- A run doesn't finish an interrupted save if a remaining file has been edited, a replaced one has been put back, or the finished package wouldn't compile. Nor does it if any other source file has been edited or added, unless that file is built here, and the package as it stands compiles neither with its tests nor without. A save that an earlier release left has no record of those other files, so that last check is skipped.

### Files, modules and Go's settings
- A source file that's a symbolic link is refused, and so is a package that needs its cgo files to compile.
- The package and its imports are read as this machine builds them with no tags. Other flags in GOFLAGS, such as `-mod=vendor`, still count, from the environment or from `go env -w`. `-mod=mod` acts as `-mod=readonly`, so it still bypasses vendor/. Go's `-debug-` flags, which write files, are ignored.
- Nothing is downloaded, so the package's modules have to be there already. A package that imports a vendored package under another path, as some of Go's own commands do, may be refused.
- go.work.sum is treated as go.sum is, wherever the workspace is: no run writes it, and a package that needs it updated is refused with exit 2.
- Go's caches, and whatever my own flags tell a tool to write, aren't my module's files. So even a dry run writes wherever GOCACHE, GOMODCACHE and GOTMPDIR say.

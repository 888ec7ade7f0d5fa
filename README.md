# Traveling Parameter Bundler

This command tidies Go code that hands the same values through function after function. It finds each group of parameters that a package always passes along together, turns the group into a struct, and revises the package's files in place. Where groups overlap, it prefers the one that removes more arguments.

For example, it turns these two functions of a photographer's booking program
```go
func (s *Studio) book(couple string, date time.Time, venue string, start, end time.Duration)
func confirm(day time.Time, place, couple string, from, until time.Duration)
```
into these, and updates their bodies and their calls:
```go
func (s *Studio) book(couple string, params dateVenueParams)
func confirm(params dateVenueParams, couple string)
```

## Running it
You need Stet, Go 1.23 or later and a C compiler. In the project's top folder, run `stet build`. That makes the program, tmp/main, and tmp/main.foreign, which has to stay beside it. The program runs `go env` and `go list` to find a package's imports, so keep the same release of Go on the PATH.

Give it the folder of one Go package. It changes the files there, so try it on a copy of the example:

    $ cp -r examples/booking tmp/booking
    $ tmp/main tmp/booking
    dateVenueParams{date, venue, start, end} removes 15 arguments
      taken by quote, Studio.book, confirm
    Studio.Reserve keeps its signature: it satisfies an interface

The report names each new struct, the functions that now take it, and any that had to be left alone. To see the changes, run `diff -r examples/booking tmp/booking`. Before you run it on your own code, read [Limits](#limits).

| Option | Effect |
|-|-|
| `-n`, `--dry-run` | Prints the report, and changes no file. |
| `--min-size N` | Bundles only groups of at least N values. The default is 2. |
| `--exported` | Also changes a library's exported functions. Their callers in other packages are left for you to update. |
| `--propose` | A dry run that prints the structs in a form that you can edit, in place of the report. |
| `--choices FILE` | Searches for nothing, and makes just the structs in FILE. `--min-size` then has no effect. |

A package main counts as a library if it has no `func main`, or one with no statements, since it may be a plugin whose host looks its functions up by name.

## Choosing and naming the structs
To decide on the structs yourself, start by asking for a proposal:

    $ cp -r examples/booking tmp/mine
    $ tmp/main --propose tmp/mine | tee tmp/choices.txt
    # calls: 5, literals: 2
    dateVenueParams{date, venue, start, end}
      quote(date, venue, start, end)
      Studio.book(date, venue, start, end)
      confirm(day, place, from, until)

Structs come in the order chosen, and each function has its own parameters in the fields' order. `calls` counts the calls to those functions, and `literals` the places that would build the struct. Given back unedited, with the same options, a proposal does what a plain run would. You can also edit it first. These choices rename the struct and its fields, and leave out one value and one function:

    $ cat > tmp/choices.txt <<'END'
    shoot{day, _, begins, ends} as booked  # The venue stays a parameter.
      quote(date, venue, start, end)
      confirm(day, place, from, until)
    END
    $ tmp/main --choices tmp/choices.txt tmp/mine
    shoot{day, begins, ends} removes 6 arguments
      taken by quote, confirm

- You may delete, reorder, rename or add structs, fields and functions, whether or not their values travel together. Structs are made from the top down. Blank lines, spacing, CRLF, comments and the order of a struct's functions don't matter.
- A field named `_` is dropped, and its column is ignored. A function that takes the struct twice has two lines.
- `as booked` names the struct's parameters and variables. Where that's taken in a function, it's `booked2`, `booked3` and so on.
- `*shoot{…}` passes the struct by pointer, as described below.

Wrong choices are refused whole, with exit 2 and the first line at fault:

    bundler: tmp/choices.txt:3: Studio.Reserve keeps its signature: it satisfies an interface

- **A struct** needs two fields, two different functions, and one of those in a file that's in every build that needs it. Its names have to be legal and its fields' distinct. Its own can't be built in, another struct's, or any name in the package's source files. If a library's exported function takes it, it and its fields have to be exported.
- **A function** has to be free to change its signature, and to have a place for the struct that keeps side effects in order. Its line needs a parameter for each column, which can become a field, isn't chosen already, and has the type of the column's first.

### Passing a struct by pointer
Put a star before a struct's name in your choices:

    *shoot{date, venue, start, end} as booked
      confirm(day, place, from, until)
      quote(date, venue, start, end)

Each function then takes `booked *shoot`, and each call passes `booked` or `&shoot{…}`. The report shows the star. It isn't part of the name, and a struct's line may have only one. Starred and plain structs may be mixed, even in one function. A plain run and `--propose` never add a star, and later runs don't make a `*shoot` a field.

Functions that only read the struct share it. One that may change a value works on a copy, and builds a new struct for each call, so that no other function sees the change:

```go
func confirm(booked *shoot, couple string) {
	bookedCopy := *booked
	booked = &bookedCopy
	booked.end++
	quote(&shoot{date: booked.date, venue: booked.venue, start: booked.start, end: booked.end})
}
```

The star saves no copying there. If a platform or a tag decides which files the package has, slicing a value, calling any of its methods or reaching a part of it by `&` also counts as changing it. When you write a call yourself, don't pass nil, or change the struct while the function or a closure of its may still read it.

## When a run fails
It says why on standard error, and its exit code tells you the kind of trouble.

| Exit code | Meaning |
|-|-|
| 0 | The run succeeded, even if there was nothing to bundle. |
| 1 | The package doesn't compile as it is. |
| 2 | An option or a choice is wrong, or there's trouble with a file or with the go command. A go.mod or go.sum that needs updating is one example. |
| 3 | The revision wouldn't compile, or would change which builds have a file, so nothing was saved. |

A revision would change a file's builds if the file has a misplaced `// +build` line. Go ignores that line, but formatting would turn it into a real constraint.

If a run is interrupted while it saves, the next one finishes that save, and says so on standard error. If you've put a file back since, or made an edit that finishing might break, it changes nothing, exits with 2 and says how to go on.

## Limits
A program can tell some parameters from fields, so these never become fields, and choices that list one are refused. The function's other parameters may still be bundled.
- **One whose function takes its address,** or that of a part that isn't behind a pointer. Using a pointer method or slicing an array counts.
- **One that a closure assigns to,** or to such a part. One that closures only read, or that's assigned outside them, may be bundled.

A function keeps its signature if one of its calls means something else without the tests, or on another platform, as with a test's stub or its own `min`.

Go decides whether a whole struct escapes to the heap, and not each field, so bundling can add allocations. A closure that uses one field also keeps the others in memory. Measure hot code afterward.

The search has a limit, which a function that passes on more than eight values can reach. The run then goes on, and writes one line on standard error:

    bundler: the search was cut short in quote, so it may have missed a group

Three harmless things get a package refused, with no file changed: an indented `//line` comment above a bundled parameter (exit 3), a file with `package documentation` (exit 1), and `GOFLAGS=-json` if the package has imports (exit 2).

### What can still break a program
In each of these, the run exits with 0 and gives no warning.
- **An imported type whose methods differ in another build.** If a method has a pointer receiver only there, that build may pass stale values, or take a field's address.
- **A constant that's a variable in another build.** An argument that reads it may change places with a call that changes it.
- **A method that satisfies an interface only in another build,** as through an alias. It may lose its signature, and so the interface.
- **A dot import in a file for another platform or tag.** It isn't loaded, so if it brings in an exported struct's name, whether you or a plain run chose that, that build breaks.
- **A file with `//go:build cgo`, or one that imports C.** It isn't checked, even on a machine that builds it.
- **A function that assembly names only in a header that's in a subfolder, or isn't named .h.** It may get its arguments in another order.
- **A function that a `//go:linkname` in another folder names.** Likewise.
- **A plugin whose `main` has a statement.** It's taken for a program, so its exported functions may change, and its host then can't use them.
- **The compiler's own rules,** such as those for Go's runtime package. A revision that breaks one is saved.
- **Two arguments that both panic.** The program may stop with the other one's message.

## What's proved
The proofs are about the *plan*: which functions take which structs, and in what order each call's arguments go. Two jobs on either side of it are only tested, so it isn't proved that your program behaves as before:
- **Reading your package.** Go code (src/golang.go and src/gocode) finds the calls, the functions that have to keep their signatures, the parameters that can't be fields, and the arguments that have side effects or can change. The proofs trust it. It looks at this machine's build with the tests, and again without them if a test declares a built-in name or a method of a real type. It can be wrong about other builds, as the limits above say.
- **Writing the new text,** including the pointers and copies for a starred struct.

Given what was read, these are proved:
- **Kept signatures.** A function that has to keep its signature takes no struct, and neither its parameter list nor its calls' argument lists are rearranged. `--exported` frees only functions that are kept just for being exported.
- **One struct for each parameter.** A run puts no parameter in two structs.
- **Order.** A call keeps each of its arguments exactly once. One with side effects never changes places with another that has side effects or reads something that can change. Two that can only panic may change places.
- **A struct's place.** It takes the place of the first of its parameters that keeps that order, given the structs placed before it. A function is turned down for order only if there's no such place. That only the function's own calls count here is only tested.
- **Ranking.** A search chooses groups in rounds. A group never wins a round over one that shares a function with it and removes more arguments, and one that removes the most always wins. Finding the groups, counting their arguments and making just the winners into structs are only tested, so nothing proves that any struct is made.
- **Choices.** If yours are accepted, there are as many structs as you listed, each is taken once for each line under it, and there's no other struct. Reading your file, matching its names to functions and parameters, and deciding what to refuse are only tested, so nothing proves that any choices are accepted.
- **Stars.** A struct is marked for passing by pointer if its line was read as starred, and otherwise never. Without `--choices`, none is.
- **Dry runs.** With `-n` or `--propose`, the program itself changes no file. That the go commands which it runs leave your module alone is only tested.

## What's checked on every run
Files are saved only after go/format and go/types have accepted the revised package, together with its own tests, as this machine builds it without cgo. If a test declares a built-in name or a method of a real type, the package also has to compile without its tests, unless it didn't before. Each revised file has to have the same build constraints as before. An interrupted save that has files left to move is finished only after the same checks.

Go's compiler isn't run. Nothing checks the package's external tests, its cgo files, or another platform or tag. So build those afterward.

## What's only tested
Tests check these on many inputs, but nothing proves them.

### The revised program
- **Every function receives the same values.** Random programs and libraries print each function's arguments and each side effect, and have to print the same after bundling. They have several files, generics, loops, named results, directives, and callers in assembly or by `//go:linkname`. Between two calls they change variables by assignment, pointers, pointer methods and slices of arrays, so a struct that's built once and goes stale would show. They have no goroutines. Some are given random choices, whose values needn't travel together.
- **A star changes no value that a function sees.** The random programs are also run with most of their proposed structs starred, and with their random choices starred. A hand-written one adds goroutines, closures that outlive their call, and a caller in another package.
- **Another build still compiles and prints the same,** within the limits above. The builds that are tried leave files out, or give the package other types and methods of its own.
- **Your tests don't change what a run does to your real program.** Half of the random packages have stubs that hide promoted members and built-in names.
- **No run changes which builds have a file,** as the go command sees it, or a file's version of Go.
- **The names and the new text follow the plan.** The structs of an earlier run, and pointers to them, stay out of new ones.

### Reading, searching and choosing
- **The package is read rightly.** Examples check that a run finds the calls, the functions that satisfy an interface or are used as values, and the arguments that have side effects. It also has to find the parameters whose address is taken or that a closure assigns to, and each way of doing that is tried through each pair of nine kinds of type.
- **The search misses no group unless it warns, counts rightly and breaks ties as NOTES.md says.** On 3,000 small drawn packages, half of which may have side effects in their calls, the chosen structs have to be those of a plain search that tries every set of variables (src/plain_search.tests). Their functions have at most six parameters. On 200 more, whose functions pass on up to eleven values, a run has to warn, or else report the plain search's counts and functions.
- **An unedited proposal does what a plain run would.** The files have to be the same for the random programs, and for 2,000 drawn packages, where each struct's functions are also shuffled.
- **Wrong choices are refused at the first line at fault, and then change no file.** Each of 3,000 drawn sets of choices has to get a plain check's verdict. Those that pass have to give just the parameters that they ask for, with a pointer for each starred struct and for no other. Faults of form and of naming have examples only.

### Your files and settings
- **A dry run changes no file of your module,** and no run changes go.mod, go.sum or go.work.sum, even with `-mod=mod` in GOFLAGS. `go list` does write to Go's caches, even if you keep them in the module.
- **No module is downloaded,** and GOOS, GOARCH and `-tags` make no difference.
- **An interrupted save can be recovered.** A kill, a power cut or a failing disk leaves the old package, or a new one that the next run finishes saving. Whatever compiled after a kill and an edit still compiles after the next run.

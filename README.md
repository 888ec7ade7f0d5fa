# Traveling Parameter Bundler

Finds groups of values that a Go package always passes along together, and turns each into a struct. It ranks overlapping groups by how many arguments they'd remove, and revises the package's files in place.

```go
func (s *Studio) book(couple string, date time.Time, venue string, start, end time.Duration)
func confirm(day time.Time, place, couple string, from, until time.Duration)
```
becomes
```go
func (s *Studio) book(couple string, params dateVenueParams)
func confirm(params dateVenueParams, couple string)
```

## Running it
`stet build` makes tmp/main, and tmp/main.foreign, which has to stay beside it. Building needs Go 1.23 or later and a C compiler. The program runs `go env` and `go list` to find a package's imports, so keep the same release of Go on the PATH.

    $ cp -r examples/booking tmp/booking
    $ tmp/main tmp/booking
    dateVenueParams{date, venue, start, end} removes 15 arguments
      taken by quote, Studio.book, confirm
    Studio.Reserve keeps its signature: it satisfies an interface

test/booking.expected shows the result.

| Option | Effect |
|-|-|
| `-n`, `--dry-run` | Prints the report, and changes no file. |
| `--min-size N` | Bundles only groups of at least N values. The default is 2. |
| `--exported` | Also changes a library's exported functions. Their callers in other packages are left for you to update. |

The search has a limit, which a function that passes on more than eight values can reach. The run then goes on, and writes one line on standard error:

    bundler: the search was cut short in quote, so it may have missed a group

A package main counts as a library if it has no `func main`, or one with no statements, since it may be a plugin whose host looks its functions up by name. A plugin whose `main` has a statement isn't protected.

It exits with 1 if the package doesn't compile, with 2 for a wrong option or trouble with files or with the go command, such as a go.mod or go.sum that needs updating, and with 3 if the revision wouldn't compile, in which case nothing is saved.

Go decides whether a whole struct escapes to the heap, and not each field, so bundling can add allocations. A closure that uses one field also keeps the others in memory. Measure hot code afterward.

## What's proved
Go code (src/golang.go and src/gocode) reports the facts about a package, and nothing is proved about it. Stet code makes the decisions. Given those facts:
- **Pins.** A function that Go reports as having to keep its signature is given no struct, and the code that rewrites a parameter list or an argument list is never run for it. `--exported` lifts only the reason that it's exported.
- **One bundle for each parameter.** In the finished plan, each function that takes a struct has the struct's parameters packed for it, and no parameter is packed for two structs.
- **Order.** For each call that Go reports, the order of arguments that the rewriter works from has each old one exactly once, with a struct's values side by side. In it, an argument with side effects never changes places with another that has side effects or reads something that can change.
- **No needless refusal.** A signature accepts a struct whenever its function isn't pinned, the parameters are free and one of their places keeps that order in the calls recorded for it. It takes the first such place. That no other calls are recorded is only tested.
- **Ranking.** Groups are chosen in rounds. A group never wins a round over one that shares a function with it and is counted as removing more arguments, and one with the highest count always wins. The plan lists its structs by that count. Finding the groups, counting, and putting just the winners in the plan are only tested, so nothing proves that a struct is made at all.
- **Dry runs.** In a dry run, the program itself changes no file. That the go commands which it runs leave your module alone is only tested.

The proofs stop at the plan and at that order of arguments. None is about the text that's written.

## What's checked on every run
Files are saved only after go/format and go/types have accepted the revised package. That covers the files that are built on this machine. Go's compiler isn't run on them, and no other platform or tag is checked, so build the package afterward.

## What's only tested
- **That every function receives the same values.** Random programs and libraries print each function's arguments and each side effect, and have to print the same after bundling. They have several files, generics, loops, named results, directives, and callers in assembly or by `//go:linkname`. Between two calls they change variables by assignment, pointers, pointer methods and slices of arrays, so a struct that's built once and goes stale would show. They have no goroutines.
- **That the search misses no group unless it warns, counts rightly and breaks ties as NOTES.md says.** On 3,000 small drawn packages, half of which may have side effects in their calls, the chosen structs have to be those of a plain search that tries every set of variables (src/plain_search.tests). Their functions have at most six parameters. On 200 more, whose functions pass on up to eleven values, a run has to warn, or else report the plain search's counts and functions.
- Finding the functions that satisfy an interface or are used as values, finding the calls, and telling which arguments have side effects.
- Naming, turning the plan into text, and leaving the structs of an earlier run out of new ones.
- That another build, in which files are left out or types and methods differ, still compiles and prints the same.
- That a dry run changes no file of your module, and that no run changes go.mod, go.sum or go.work.sum, even with `-mod=mod` in GOFLAGS. `go list` does write to Go's caches, even if you keep them in the module.
- That no module is downloaded, and that GOOS, GOARCH and `-tags` make no difference.
- That a kill, a power cut or a failing disk leaves the old package, or a new one that the next run finishes saving.

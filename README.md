# Traveling Parameter Bundler

Finds groups of values that a Go package always passes along together, and turns each into a struct. It ranks overlapping groups by how many arguments they'd remove, and revises the package's files in place.

```go
func (s *Studio) book(couple string, date time.Time, venue string, start, end time.Duration)
func confirm(day time.Time, place, couple string, from, until time.Duration)
```
becomes
```go
func (s *Studio) book(couple string, params dateVenueParams)
func confirm(params dateVenueParams, couple string)
```

## Running it
`stet build` makes tmp/main, and tmp/main.foreign, which has to stay beside it. Building needs Go 1.23 or later and a C compiler. The program runs `go list` to find a package's imports, so keep the same release of Go on the PATH.

    $ cp -r examples/booking tmp/booking
    $ tmp/main tmp/booking
    dateVenueParams{date, venue, start, end} removes 15 arguments
      taken by quote, Studio.book, confirm
    Studio.Reserve keeps its signature: it satisfies an interface

test/booking.expected shows the result.

| Option | Effect |
|-|-|
| `-n`, `--dry-run` | Prints the report, and changes no file. |
| `--min-size N` | Bundles only groups of at least N values. The default is 2. |
| `--exported` | Also changes a library's exported functions. Their callers in other packages are left for you to update. |

It exits with 1 if the package doesn't compile, with 2 for a wrong option or trouble with files or with `go list`, and with 3 if the revision wouldn't compile, in which case nothing is saved.

Go decides whether a whole struct escapes to the heap, and not each field, so bundling can add allocations. Measure hot code afterward.

## What's proved
Go code (src/golang.go and src/gocode) reports the facts about a package, and nothing is proved about it. Stet code makes the decisions. Given those facts:
- No parameter is put in two of a function's structs.
- A function that Go reports as having to keep its signature is given no struct. `--exported` lifts only the reason that it's exported.
- The new order of a call's arguments has each old one exactly once. In it, an argument with side effects never changes places with another that has side effects or reads something that can change, in any call that was recorded for the function.
- In each round of choosing, the first group in the ranking is chosen, and none is chosen that shares a function with one ranked above it.
- A dry run changes no file, apart from what `go list` does to Go's cache.

## What's checked on every run
Files are saved only after go/format and go/types have accepted the revised package.

## What's only tested
- **That every function receives the same values.** Random programs print each function's arguments and each side effect, and have to print the same after bundling.
- Finding the functions that satisfy an interface or are used as values, recording each call, and telling which arguments have side effects.
- Finding the groups, counting the arguments they remove and sorting by that count, naming, and turning the new order into text.
- That a kill, a power cut or a failing disk leaves the old package, or a new one that the next run finishes saving.

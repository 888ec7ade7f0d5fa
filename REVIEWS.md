# Reviews
Each review describes the program as it was then. Bugs 1 and 2 of the first have since been fixed, and so have bugs 1 to 3 of the second. README.md lists the others as limits.

## 2027-01-09, at adef415, with Go 1.26
Four bugs were found, and none is fixed. In each, the run exits with 0, warns of nothing and saves the package. Each input is `package main`, in a module with `go 1.24`, and the command is a plain `tmp/main .`.

### 1. A declaration in a test file changes or breaks the real program
**Wrong values.** A test stubs out a promoted method:
```go
// a.go
type count struct{ n int }
func (c *count) add() { c.n++ }
type tally struct{ count }
func show(name string, t tally) { println(name, t.n) }
func report(name string, t tally) { show(name, t) }
func main() { name, t := "a", tally{}; report(name, t); t.add(); report(name, t) }

// a_test.go
func (tally) add() {}
```
`go run .` should still print `a 0` and `a 1` (SPEC.md: every function receives the same values). It prints `a 0` twice.

**No longer builds.** A test file still has its own `min`, from before Go had one:
```go
// a.go
func span(start, end int) int { return end - min(start, end) }
func main() { println(span(1, 3)) }

// a_test.go
func min(a, b int) int { if a < b { return a }; return b }
```
`go run .` should still print 2 (NOTES.md, rule 6). The report says `taken by span, min`, a.go gets `min(params)`, and the build fails with `params … cannot be ordered`. `go vet` still passes.
- With that `min` in a_linux.go and no test, the build for darwin breaks in the same way.
- So does the real build if a_test.go has `func (studio) send(to, subject, body string) {}`, where `studio` embeds a type with the real `send`, and `notify(to, body string)` calls `studio{}.send(to, "Booked", body)`. It fails with `not enough arguments in call`.

### 2. A program that takes a parameter's address crashes afterward
Each of these ran cleanly before, and should do the same after. README.md warns only of allocations and memory.

**Passing it to C through another package,** which has `func Twice(p *int64) { C.twice(unsafe.Pointer(p)) }` and `static void twice(void *p) { *(long*)p *= 2; }`:
```go
type studio struct{ name string }
func bill(s *studio, price int64) { c.Twice(&price); show(s, price) }
func show(s *studio, price int64) { println(s.name, price) }
func main() { bill(&studio{"a"}, 4) }
```
It printed `a 8`. Now it stops with `panic: runtime error: argument of cgo function has Go pointer to unpinned Go pointer`.

**Giving it a finalizer:**
```go
type conn struct{ name string; fd int }
func open(label string, c conn) *conn { note(label, c); runtime.SetFinalizer(&c, func(*conn) {}); return &c }
func note(label string, c conn) { println(label, c.fd) }
func main() { open("a", conn{"x", 1}) }
```
It printed `a 1` and ended. Now it stops with `fatal error: runtime.SetFinalizer: pointer not at beginning of allocated block`.

**Using it atomically, on a 32-bit processor:**
```go
func count(verbose bool, n int64) {
	done := make(chan bool)
	go func() { atomic.AddInt64(&n, 1); done <- true }()
	<-done
	show(verbose, n)
}
func show(verbose bool, n int64) { fmt.Println(verbose, n) }
func main() { count(true, 1) }
```
`GOARCH=386 go run .` printed `true 2`. Now it stops with `panic: unaligned 64-bit atomic operation`.

### 3. Wrong values in another build, where an imported type's methods differ
```go
// stats/off.go, with //go:build !debug
type Count struct{ N int }
func (Count) Add() {}

// stats/on.go, with //go:build debug
type Count struct{ N int }
func (c *Count) Add() { c.N++ }

// a.go, the only file of the package that's revised
func show(name string, c stats.Count) { println(name, c.N) }
func report(name string, c stats.Count) { show(name, c) }
func main() { name, c := "a", stats.Count{}; report(name, c); c.Add(); report(name, c) }
```
`go run -tags debug .` should still print `a 0` and `a 1` (rule 1, and README.md says that a build whose methods differ prints the same). It prints `a 0` twice.

### 4. Wrong values in another build, where a constant is a variable
```go
// off.go, with //go:build !debug
const prefix = ""
func next() int { return 1 }

// on.go, with //go:build debug
var prefix = ""
func next() int { prefix += ">"; return 1 }

// a.go
func f(a, n, b int) { g(a, b) }
func g(a, b int) { println(a, b) }
func main() { f(1, next(), len(prefix)) }
```
`go run -tags debug .` should still print `1 1` (rules 1 and 2). It prints `1 0`, since `len(prefix)` now comes before `next()`.

### Known gaps that can hurt, for the owner to decide
README.md or NOTES.md names each of these. All were seen, with exit 0 and no warning.
- **A `//go:linkname` in another folder.** Its `f(1, 2, 3)` reaches the revised `f(a, n, b int)` as 1, 3, 2, and nothing fails to build.
- **A plugin whose `main` has a statement.** Its exported `Book(a, b int)` is changed, and the host panics on looking it up.
- **The compiler's own rules.** A copy of Go's runtime package is saved, and then fails with `write barrier prohibited`.
- **Another build's dot import.** Choosing `Shoot{a, b}` breaks the Windows build, where a_windows.go dot-imports a `Shoot`.
- **Two arguments that both panic.** `f(1, *p, s[0])` stops with the index's message, and not the nil pointer's.
- **Cgo.** A file with `//go:build cgo` isn't checked, even on a machine that builds it. A package with a type error there is revised, and not refused.

### Tried, with no bug
- 1,032 calls that mix a side effect with an argument that it changes, by type, place, inlining and `defer`, and some initializers of globals. Each printed the same, plain and starred.
- `--propose` on 575 of Go's own packages. None crashed or gave exit 3, and 43 were refused, for cgo, for having only external tests or for vendored paths. With every struct starred in 56 of them, the tests of 50 were run, and only log/slog's two counts of allocations failed.
- Type switches, labels, `goto`, `select`, iterators, generic receivers, shadowed names, comments among arguments, a BOM, CRLF, `//line`, non-ASCII names and a vendor folder.
- A second run, three runs at once, `--propose` piped into `--choices`, a linked folder, file modes, a file cut short, empty choices and misplaced stars.
- 600 densely connected functions of about 12 parameters took 1.3 s, with the warning.

## 2027-01-09, a second review, at b80b125, with Go 1.26
Five more bugs were found, and none is fixed. As above, each input is `package main` in a module with `go 1.24`, and the command is `tmp/main .`. In all but the third, the run exits with 0, warns of nothing and saves the package.

### 1. A revised file drops out of the build
Go's build ignores a `// +build` line that has no blank line after it, though `go vet` complains. So both of these files are built:
```go
// a.go
package main
var rate = 1
func main() { println(rate) }
```
b.go, from its first line:
```go
// +build pro
package main
func init() { set(2, 3) }
func set(a, b int) { store(a, b) }
func store(a, b int) { rate = a * b }
```
`go run .` should still print 6, or the package should be left alone (rules 1 and 6). It prints 1, since b.go now begins with `//go:build pro`. gofmt would add that line too, but here the check before saving passes without the file that was revised.
- With `// +build !linux` on a file that has just `func main() { set(2, 3) }`, the package is saved and no longer builds: `function main is undeclared`.
- With `// +build integration` on the only test file, `go test` now passes with `[no test files]`.

### 2. A slice gets other bounds
```go
func skip(pos *int) int { *pos++; return *pos + 2 }
func word(text string, pos int) { show(text[pos:skip(&pos)]); rest(text, pos) }
func rest(text string, pos int) { show(text[pos:]) }
func show(s string) { println(s) }
func main() { word("abcdef", 0) }
```
`show` should still receive `bc` first (SPEC.md: every function receives the same values). It receives `abc`. The same happens with a closure that changes `pos`, with `s[:pos:next()]`, and with a star. Go's specification leaves this order open, but the same compiler gives the two answers, and neither README.md nor NOTES.md makes an exception for it.

### 3. After an interrupted save is undone, the next run breaks the package
1. Commit a.go, with `func main() {}`, `func set(a, b int) { store(a, b) }` and `func store(a, b int) { println(a * b) }`, and 300 files like `func u1() { set(1, 1) }`.
2. Run the command, and kill it just after a.go is replaced.
3. Run `git checkout .`. The package is as it was, and builds. The untracked .bundler-committed stays.
4. Run the command again.

The package should be revised completely or left alone (rule 6). The run changes the 300 files but not a.go, removes .bundler-committed, and exits with 1: `f000.go:3:17: undefined: aBParams`. It doesn't say that it changed anything, and the package no longer builds. NOTES.md speaks only of edits to the remaining files, but its rule 6 has no exception.

### 4. Wrong values from assembly whose header is in a subfolder
```
// asm/call.h
#define CALLF CALL ·f(SB)

// a.s, for amd64
#include "asm/call.h"
TEXT ·viaAsm(SB),0,$24-0
	MOVQ $1, 0(SP)
	MOVQ $2, 8(SP)
	MOVQ $3, 16(SP)
	CALLF
	RET

// a.go
func viaAsm()
func f(a, n, b int) { println(n); g(a, b) }
func g(a, b int) { println(a, b) }
func main() { viaAsm() }
```
It should still print `2` and `1 3`, since NOTES.md says that the functions which assembly and headers name keep their signatures. `f` is changed, and it prints `3` and `1 2`. The same happens with a header named call.inc beside a.s.

### 5. A method that satisfies an interface in another build loses its signature
```go
// small.go, with //go:build !big
type size = int32

// big.go, with //go:build big
type size = int64

// a.go
type sink interface{ put(key string, n int64) }
type disk struct{}
func (disk) put(key string, n size) { store(key, n) }
func store(key string, n size) { println(key, n) }
func main() { _, ok := any(disk{}).(sink); println(ok) }
```
`go run -tags big .` should still print `true` (rule 4, and README.md says that a build whose types differ prints the same). The report says `taken by disk.put, store`, and it prints `false`.

### Needless refusals, which change no file
- A comment such as `//line number: starts at one`, indented on its own line above a parameter that's bundled, gives exit 3 with `invalid line number`.
- A doc.go with `package documentation`, which Go ignores, gives exit 1.
- `GOFLAGS=-json` gives exit 2 for a package with imports.

### Tried, with no bug
- 1,536 programs of Go's own test/ folder, as dry runs. None crashed or gave exit 3, and 19 were refused, for cgo, another build or a missing import. 251 of them were then revised three ways: by the search, with each function's parameters chosen, and with those starred. All still built, and those that can be run printed the same, but for one that checks its line numbers and one that checks that it needs no initialization at run time.
- 98 statements in a function's *body* that use a bundled parameter while a call or an assignment changes it, plain and starred. Only the three slices of bug 2 differed.
- Calls through generic interfaces and aliases, `new(f(a, b))`, stray carriage returns in raw strings and comments, choices with a BOM, a file name that isn't UTF-8, wrong options, and 16 other settings of Go's environment.
- Large inputs. A chain of 2,000 overlapping groups took 2 s, a call with 50,000 arguments 0.5 s, and a generated file of 19 MB 9 s. 40,000 functions over 20,000 types took 19 s, against 1.6 s for a quarter of that.

#!/bin/sh
# These programs can tell a parameter from a struct's field. Each has to run as it did before.
set -e

# Bundles the program on standard input, which has something to bundle, in a module named $1.
expect_no_change() {
  mkdir -p "$1"
  printf 'module m\n\ngo 1.23\n' > "$1/go.mod"
  cat > "$1/a.go"
  go run -C "$1" . > before 2>&1
  "$PROGRAM" "$1" | grep -q ' removes '
  go run -C "$1" . 2>&1 | diff before -
}

# Go only lets a finalizer be set at the start of an allocation.
expect_no_change finalizer <<'END'
package main
import "runtime"
type conn struct{ name string; fd int }
func open(label string, n int, c conn) { note(label, n, c); runtime.SetFinalizer(&c, func(*conn) {}) }
func note(label string, n int, c conn) { println(label, n, c.fd) }
func main() { open("a", 2, conn{"x", 1}) }
END

# C mustn't be given memory that has a pointer in it.
mkdir -p cgo/c
cat > cgo/c/c.go <<'END'
package c
// static void twice(void *p) { *(long long*)p *= 2; }
import "C"
import "unsafe"
func Twice(p *int64) { C.twice(unsafe.Pointer(p)) }
END
expect_no_change cgo <<'END'
package main
import "m/c"
type studio struct{ name string }
func bill(s *studio, n int, price int64) { c.Twice(&price); show(s, n, price) }
func show(s *studio, n int, price int64) { println(s.name, n, price) }
func main() { bill(&studio{"a"}, 2, 4) }
END

# The compiler reads a variable after the call in these bounds, but a field before it.
expect_no_change bounds <<'END'
package main
func skip(pos *int) int { *pos++; return *pos + 2 }
func pointed(text string, n, pos int) { println(text[pos:skip(&pos)]); rest(text, n, pos) }
func closed(text string, n, pos int) {
	skip := func() int { pos++; return pos + 2 }
	println(text[pos:skip()])
	rest(text, n, pos)
}
func rest(text string, n, pos int) { println(text[pos:], n) }
func main() { pointed("abcdef", 1, 0); closed("abcdef", 1, 0) }
END

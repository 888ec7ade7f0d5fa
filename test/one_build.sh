#!/bin/sh
# A package is read as this machine builds it with no tags, whatever Go's settings ask for.
set -e

# Starts a module in this folder. Its other files have to declare size.
new_module() {
  mkdir -p "$1/lib"
  printf 'module m\n\ngo 1.23\n' > "$1/go.mod"
  cat > "$1/main.go" <<'END'
package main

func book(start, end int)  { quote(start, end) }
func quote(start, end int) { println(start, end) }
func main()                { book(1, size()) }
END
}

# Writes a file with a build constraint and a line of Go.
constrained() { printf '//go:build %s\n\n%s\n' "$2" "$3" > "$1"; }

new_module system
echo 'package main; import "syscall"; func size() int { return int(syscall.Stat_t{}.Size) }' > system/size_linux.go
echo 'package main; func size() int { return 0 }' > system/size_windows.go

new_module tagged
constrained tagged/free.go '!pro' 'package main; import "m/lib"; func size() int { return lib.Free() }'
constrained tagged/pro.go pro 'package main; import "m/lib"; func size() int { return lib.Pro() }'
constrained tagged/lib/free.go '!pro' 'package lib; func Free() int { return 1 }'
constrained tagged/lib/pro.go pro 'package lib; func Pro() int { return 2 }'

printf 'startEndParams{start, end} removes 2 arguments\n  taken by book, quote\n' > report
GOOS=windows "$PROGRAM" -n system | diff report -
GOFLAGS=-tags=pro "$PROGRAM" -n tagged | diff report -

#!/bin/sh
# A package is read as this machine builds it with no tags, whatever Go's settings ask for.
set -e

# Starts a module in this folder. Its other files have to declare size.
new_module() {
  mkdir -p "$1/lib"
  printf 'module m\n\ngo 1.23\n' > "$1/go.mod"
  cat > "$1/main.go" <<'END'
package main

func book(start, end int)  { quote(start, end) }
func quote(start, end int) { println(start, end) }
func main()                { book(1, size()) }
END
}

# Writes a file with a build constraint and a line of Go.
constrained() { printf '//go:build %s\n\n%s\n' "$2" "$3" > "$1"; }

new_module system
echo 'package main; import "syscall"; func size() int { return int(syscall.Stat_t{}.Size) }' > system/size_linux.go
echo 'package main; func size() int { return 0 }' > system/size_windows.go

new_module tagged
constrained tagged/free.go '!pro' 'package main; import "m/lib"; func size() int { return lib.Free() }'
constrained tagged/pro.go pro 'package main; import "m/lib"; func size() int { return lib.Pro() }'
constrained tagged/lib/free.go '!pro' 'package lib; func Free() int { return 1 }'
constrained tagged/lib/pro.go pro 'package lib; func Pro() int { return 2 }'

printf 'startEndParams{start, end} removes 2 arguments\n  taken by book, quote\n' > report
GOOS=windows "$PROGRAM" -n system | diff report -
GOFLAGS=-tags=pro "$PROGRAM" -n tagged | diff report -

# This library's type says whether it's in the build that this machine makes with no tags.
native="$(go env GOHOSTOS) && $(go env GOHOSTARCH) && !pro && !lean"
new_module sensitive
constrained sensitive/lib/native.go "$native" 'package lib; type Size = int'
constrained sensitive/lib/other.go "!($native)" 'package lib; type Size = int8'
cp -r sensitive broken
echo 'package main; import "m/lib"; func size() int { return lib.Size(1) }' > sensitive/size.go
echo 'package main; import "m/lib"; func size() int { return int(int8(1) + lib.Size(1)) }' > broken/size.go

# Go can only find this one's import in another build.
new_module unavailable
constrained unavailable/lib/other.go "!($native)" 'package lib; const Size = 1'
echo 'package main; import "m/lib"; func size() int { return lib.Size }' > unavailable/size.go

# Prints all that a run with these variables does to each package.
outcomes() {
  for package in system tagged sensitive broken unavailable; do
    rm -rf copy
    cp -r $package copy
    status=0
    env "$@" "$PROGRAM" copy 2>&1 || status=$?
    echo "exit $status"
    cat copy/*.go
  done
}

outcomes > expected
[ "$(grep '^exit' expected | tr '\n' ' ')" = "exit 0 exit 0 exit 0 exit 1 exit 2 " ]

# The settings may be in the environment, or in the file that `go env -w` writes.
expect_no_difference() {
  echo "with $*"
  outcomes "$@" | diff expected -
  printf '%s\n' "$@" > settings
  outcomes GOENV="$PWD/settings" GOOS= GOARCH= GOFLAGS= | diff expected -
}

for system in windows darwin unheard; do expect_no_difference GOOS=$system; done
for processor in 386 wasm unheard; do expect_no_difference GOARCH=$processor; done
for flags in -tags=pro --tags=x,lean "'-tags=x pro'" '-tags=pro -buildvcs=false "-tags=lean"' -tags; do
  expect_no_difference GOFLAGS="$flags"
done
expect_no_difference GOOS=js GOARCH=wasm GOFLAGS=-tags=pro

# Other flags still count. Before Go 1.14, only -mod=vendor has Go look in vendor/.
new_module vendored
mkdir -p vendored/vendor/example.invalid/rates
printf 'module m\n\ngo 1.13\n\nrequire example.invalid/rates v1.0.0\n' > vendored/go.mod
printf '# example.invalid/rates v1.0.0\nexample.invalid/rates\n' > vendored/vendor/modules.txt
echo 'package rates; const Size = 1' > vendored/vendor/example.invalid/rates/a.go
echo 'package main; import "example.invalid/rates"; func size() int { return rates.Size }' > vendored/size.go
if "$PROGRAM" -n vendored 2> errors; then exit 1; fi
GOFLAGS='-tags=pro -mod=vendor' "$PROGRAM" -n vendored | diff report -
echo 'GOFLAGS=-mod=vendor -tags=pro' > settings
GOENV="$PWD/settings" GOFLAGS= "$PROGRAM" -n vendored | diff report -

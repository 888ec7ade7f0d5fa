#!/bin/sh
# A file's name can say what another's constraint does, so that the other can hold their struct.
set -e

mkdir native
system=$(go env GOOS) processor=$(go env GOARCH)
echo 'package p; func f(a, b int) { g(a, b) }' > "native/a_${system}_$processor.go"
echo 'package p; func h(a, b int) { g(a, b) }' > "native/b_${system}_test.go"
printf '//go:build %s\n\npackage p; func g(a, b int) {}' "$system" > native/c.go
"$PROGRAM" native | grep -q "taken by f, h, g"
grep -q "^type aBParams" native/c.go

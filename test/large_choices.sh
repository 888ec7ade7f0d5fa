#!/bin/sh
# Proposes structs for large_package.sh's package, and gives the proposal back as choices.
set -e

go build -o generator "$(dirname "$0")"/generator/*.go
./generator 1 2000 2 large
timeout 120 "$PROGRAM" --propose large > proposal
timeout 120 "$PROGRAM" --choices proposal large > report
[ "$(grep -c '^# calls' proposal)" -ge 1000 ]
[ "$(grep -c ' removes ' report)" = "$(grep -c '^# calls' proposal)" ]

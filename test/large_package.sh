#!/bin/sh
# Bundles a package of about 230,000 lines and 7,000 functions, which takes some ten seconds.
set -e

go build -o generator "$(dirname "$0")"/generator/*.go
./generator 1 2000 2 large
timeout 120 "$PROGRAM" large > report
[ "$(grep -c ' removes ' report)" -ge 1000 ]

#!/bin/sh
# Bundles a package of about 230,000 lines and 7,000 functions, by a plain run and by giving its
# proposal back as choices. Each run takes some ten seconds.
set -e
. "$(dirname "$0")/helpers"

generate 1 2000 2 plain
cp -r plain chosen

timeout 120 "$PROGRAM" plain > report
[ "$(grep -c ' removes ' report)" -ge 1000 ]

timeout 120 "$PROGRAM" --propose chosen > proposal
timeout 120 "$PROGRAM" --choices proposal chosen > report
[ "$(grep -c '^# calls' proposal)" -ge 1000 ]
[ "$(grep -c ' removes ' report)" = "$(grep -c '^# calls' proposal)" ]

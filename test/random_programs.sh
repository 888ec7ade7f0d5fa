#!/bin/sh
# Bundles random Go packages, and checks that each still prints the same values in the same order.
# To try others, set SEEDS.
set -e
builds=${BUILDS:-1}
. "$(dirname "$0")/run_builds"

go build -o generator "$(dirname "$0")"/generator/*.go
for seed in ${SEEDS:-1 2 3 4}; do
  echo "seed $seed"
  ./generator "$seed" 150 "$builds" "$seed"
  run "$seed" "$builds" > before
  grep -o note "$seed"/*.go | sort > comments

  # An unedited proposal has to do what the plain run does.
  cp -r "$seed" "$seed.chosen"
  "$PROGRAM" --propose "$seed" > proposal
  "$PROGRAM" --choices proposal "$seed.chosen" > /dev/null

  "$PROGRAM" "$seed" > report
  diff -r "$seed" "$seed.chosen"
  [ "$(grep -c ' removes ' report)" -ge 50 ]
  [ "$(cat "$seed"/*.go | grep -c ':= [a-zA-Z]*Params[0-9]*{')" -ge 100 ]  # structs built once
  run "$seed" "$builds" > after
  cmp before after
  grep -o note "$seed"/*.go | sort | cmp comments -
  "$PROGRAM" "$seed" | grep -q "nothing to bundle"
done

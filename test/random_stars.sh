#!/bin/sh
# Stars most of the structs that are proposed for random packages, whose functions change their
# parameters in many ways. Each has to print the same values in the same order. To try others, set
# SEEDS.
set -e
. "$(dirname "$0")/run_builds"

go build -o generator "$(dirname "$0")"/generator/*.go
for seed in ${SEEDS:-1 2}; do
  echo "seed $seed"
  builds=$((1 + seed / 2 % 2))
  ./generator "$seed" 150 "$builds" "$seed"
  run "$seed" "$builds" > before
  grep -o note "$seed"/*.go | sort > comments

  "$PROGRAM" --propose "$seed" > proposal
  awk '/\{/ && ++structs % 4 { printf "*" } { print }' proposal > choices
  "$PROGRAM" --choices choices "$seed" > report
  [ "$(grep -c '^\*' report)" -ge 40 ]
  [ "$(cat "$seed"/*.go | grep -c 'Copy[0-9]* := \*')" -ge 40 ]             # copies on entry
  [ "$(cat "$seed"/*.go | grep -c ':= &[a-zA-Z]*Params[0-9]*{')" -ge 40 ]  # structs built once
  run "$seed" "$builds" > after
  cmp before after
  grep -o note "$seed"/*.go | sort | cmp comments -
  "$PROGRAM" "$seed" | grep -q "nothing to bundle"
done

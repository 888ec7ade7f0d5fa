#!/bin/sh
# Bundles random Go programs, and checks that each still prints the same values in the same order.
# To try others, set SEEDS.
set -e

go build -o generator "$(dirname "$0")/generator/main.go"
for seed in ${SEEDS:-1 2 3}; do
  echo "seed $seed"
  mkdir "$seed"
  ./generator "$seed" 150 > "$seed/main.go"
  go run "$seed/main.go" > before
  grep -o note "$seed/main.go" > comments

  "$PROGRAM" "$seed" > report
  [ "$(grep -c ' removes ' report)" -ge 50 ]
  [ "$(grep -c ':= [a-zA-Z]*Params[0-9]*{' "$seed/main.go")" -ge 100 ]  # structs that are built once
  go run "$seed/main.go" > after
  cmp before after
  grep -o note "$seed/main.go" | cmp comments -
  "$PROGRAM" "$seed" | grep -q "nothing to bundle"
done

#!/bin/sh
# Bundles random Go packages, and checks that each still prints the same values in the same order.
# To try others, set SEEDS.
set -e

# A library is run by the program that imports it, and by its test.
run() {
  if [ -d "$1/user" ]; then
    go run -C "$1" ./user
    go test -C "$1" -vet=off -c -o ../library.test
    ./library.test
  else
    go run -C "$1" .
  fi
}

go build -o generator "$(dirname "$0")"/generator/*.go
for seed in ${SEEDS:-1 2 3 4}; do
  echo "seed $seed"
  ./generator "$seed" 150 "$seed"
  run "$seed" > before
  grep -o note "$seed"/*.go | sort > comments

  "$PROGRAM" "$seed" > report
  [ "$(grep -c ' removes ' report)" -ge 50 ]
  [ "$(cat "$seed"/*.go | grep -c ':= [a-zA-Z]*Params[0-9]*{')" -ge 100 ]  # structs built once
  run "$seed" > after
  cmp before after
  go build -C "$seed" -tags lean -o /dev/null .
  grep -o note "$seed"/*.go | sort | cmp comments -
  "$PROGRAM" "$seed" | grep -q "nothing to bundle"
done

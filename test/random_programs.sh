#!/bin/sh
# Bundles random Go packages, and checks that each still prints the same values in the same order.
# To try others, set SEEDS.
set -e
builds=${BUILDS:-1}

# A library is run by the program that imports it, and by its test.
run_build() {
  if [ -d "$1/user" ]; then
    go run -C "$1" -tags "$2" ./user
    go test -C "$1" -tags "$2" -vet=off -c -o ../library.test
    ./library.test
  else
    go run -C "$1" -tags "$2" .
  fi
}

run() {
  run_build "$1" ""
  if [ "$builds" = 2 ]; then run_build "$1" lean; fi
}

go build -o generator "$(dirname "$0")"/generator/*.go
for seed in ${SEEDS:-1 2 3 4}; do
  echo "seed $seed"
  ./generator "$seed" 150 "$builds" "$seed"
  run "$seed" > before
  grep -o note "$seed"/*.go | sort > comments

  "$PROGRAM" "$seed" > report
  [ "$(grep -c ' removes ' report)" -ge 50 ]
  [ "$(cat "$seed"/*.go | grep -c ':= [a-zA-Z]*Params[0-9]*{')" -ge 100 ]  # structs built once
  run "$seed" > after
  cmp before after
  grep -o note "$seed"/*.go | sort | cmp comments -
  "$PROGRAM" "$seed" | grep -q "nothing to bundle"
done

# The scripts that use generated packages share these functions. This file isn't a test itself.

# Takes the arguments that generator/main.go describes.
generate() {
  [ -e generator ] || go build -o generator "$(dirname "$0")"/generator/*.go
  ./generator "$@"
}

# Takes a folder and its tags. A library is run by the program that imports it, and by its test.
run_build() {
  if [ -d "$1/user" ]; then
    go run -C "$1" -tags "$2" ./user
    go test -C "$1" -tags "$2" -vet=off -c -o ../library.test
    ./library.test
  else
    go run -C "$1" -tags "$2" .
  fi
}

run_each_build() {
  run_build "$1" ""
  if [ "$builds" = 2 ]; then run_build "$1" lean; fi
}

list_comments() { grep -o note "$seed"/*.go | sort; }

# Takes a seed, a number of chains and a number of builds. Writes a package to the folder $seed, and
# records what it prints. The functions below are about that package.
new_package() {
  seed=$1 builds=$3
  echo "seed $seed"
  generate "$seed" "$2" "$builds" "$seed"
  run_each_build "$seed" > before
  list_comments > comments
}

# Takes the package's folder, or a copy's. It has to print the same values in the same order.
expect_same_output() {
  run_each_build "$1" > after
  cmp before after
}

# Takes a number and a pattern, which at least that many lines of the package have to match.
expect_lines() { [ "$(cat "$seed"/*.go | grep -c "$2")" -ge "$1" ]; }

# For a package that has been given all of the structs that the search finds.
expect_fully_bundled() {
  expect_same_output "$seed"
  list_comments | cmp comments -
  "$PROGRAM" "$seed" | grep -q "nothing to bundle"
}

# Takes a seed and a number of builds.
test_plain_run() {
  new_package "$1" 150 "$2"

  # An unedited proposal has to do what the plain run does.
  cp -r "$seed" "$seed.chosen"
  "$PROGRAM" --propose "$seed" > proposal
  "$PROGRAM" --choices proposal "$seed.chosen" > /dev/null

  "$PROGRAM" "$seed" > report
  diff -r "$seed" "$seed.chosen"
  [ "$(grep -c ' removes ' report)" -ge 50 ]
  expect_lines 100 ':= [a-zA-Z]*Params[0-9]*{'  # structs built once
  expect_fully_bundled
}

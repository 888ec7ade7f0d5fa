# The scripts for random packages share these functions.

# A library is run by the program that imports it, and by its test.
run_build() {
  if [ -d "$1/user" ]; then
    go run -C "$1" -tags "$2" ./user
    go test -C "$1" -tags "$2" -vet=off -c -o ../library.test
    ./library.test
  else
    go run -C "$1" -tags "$2" .
  fi
}

# Runs the package in folder $1, which has $2 builds.
run() {
  run_build "$1" ""
  if [ "$2" = 2 ]; then run_build "$1" lean; fi
}

stet 55 sha384:26ddffcae810c9e652173bd82c143449b901fbec22662ef3d37be99e9c436ea6b13803723d2f2c6d0cbd96cded67af8a

// All that this program may access. If its code needs more, stet check says what to add.
limits src/main.stet
  // Imported packages are read from Go's build cache, wherever `go list` says that it is.
  may read anything
  may edit $1
  may run go env -json GOHOSTOS GOHOSTARCH GOFLAGS GOWORK, go list -export -f *, go list -e -overlay=/dev/stdin -- *
  only src/libraries may use programs, system.any_path, exec.any_argument, exec.any_env, exec.any_input

foreign src/golang sandboxed

#!/bin/sh
# A module that's missing isn't fetched. Go would get this one by git, so a fake git stands in.
set -e

mkdir bin studio
printf '#!/bin/sh\ntouch "%s/fetched"\nexit 1\n' "$PWD" > bin/git
chmod +x bin/git
module=example.invalid/money.git
sum=h1:AAAAAAAAAAAAAAAAAAAAAAAAAAAAAAAAAAAAAAAAAAA=
printf 'module studio\n\ngo 1.23\n\nrequire %s v1.0.0\n' $module > studio/go.mod
printf '%s %s %s\n' $module v1.0.0 $sum $module v1.0.0/go.mod $sum > studio/go.sum
echo "package studio; import _ \"$module\"" > studio/a.go
export PATH="$PWD/bin:$PATH" GOMODCACHE="$PWD/modules"

# Runs the program with these variables.
expect_no_fetch() {
  status=0
  env "$@" "$PROGRAM" studio 2> errors || status=$?
  if [ -e fetched ]; then echo "it ran git with $*"; exit 1; fi
  [ $status = 2 ]
  grep -q "module lookup disabled" errors
}

# These are the settings that choose where a module comes from. Each may be in the environment, or
# in the file that `go env -w` writes.
for setting in GOPROXY=direct GOPRIVATE=example.invalid 'GONOPROXY=*'; do
  for flags in "" -mod=mod; do
    expect_no_fetch "$setting" GOFLAGS=$flags
    echo "$setting" > settings
    expect_no_fetch GOENV="$PWD/settings" GOFLAGS=$flags
  done
done

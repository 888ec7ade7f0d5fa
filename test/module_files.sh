#!/bin/sh
# A dry run changes none of a module's files, and no run changes go.mod or go.sum.
set -e

mkdir -p original/app original/rates
printf 'module app\n\ngo 1.23\n\nreplace rates => ../rates\n' > original/app/go.mod
cat > original/app/main.go <<'END'
package main

import "rates"

func book(start, end int)  { quote(start, end) }
func quote(start, end int) { println(start, end) }
func main()                { book(1, rates.Hourly) }
END
printf 'module rates\n\ngo 1.23\n' > original/rates/go.mod
printf 'package rates\n\nconst Hourly = 150\n' > original/rates/rates.go

# The app's go.mod lacks a `require`.
cp -r original copy
status=0
GOFLAGS=-mod=mod "$PROGRAM" -n copy/app > report 2> errors || status=$?
diff -r original copy
[ $status = 2 ]
[ ! -s report ]
grep -q rates errors

# Puts rates.invalid in a module cache of this script's own, and leaves its sums in sums/go.sum.
export GOMODCACHE="$PWD/modules" GOSUMDB=off
mkdir -p proxy/rates.invalid/@v sums
echo 'module rates.invalid' > proxy/rates.invalid/@v/v1.0.0.mod
echo '{"Version": "v1.0.0"}' > proxy/rates.invalid/@v/v1.0.0.info
cat > pack.go <<'END'
package main
import ("archive/zip"; "os")
func main() {
  archive := zip.NewWriter(os.Stdout)
  file, _ := archive.Create("rates.invalid@v1.0.0/rates.go")
  file.Write([]byte("package rates; const Hourly = 150"))
  archive.Close()
}
END
go run pack.go > proxy/rates.invalid/@v/v1.0.0.zip
printf 'module app\n\ngo 1.23\n\nrequire rates.invalid v1.0.0\n' > sums/go.mod
GOPROXY="file://$PWD/proxy" go mod download -C sums -modcacherw rates.invalid

# Makes a folder like `original`, whose app imports that module and lacks nothing.
new_case() {
  cp -r original "$1"
  cp sums/go.mod sums/go.sum "$1/app"
  sed 's/"rates"/"rates.invalid"/' original/app/main.go > "$1/app/main.go"
}

new_case complete
new_case no_sums
rm no_sums/app/go.sum
new_case half_of_sums
grep /go.mod sums/go.sum > half_of_sums/app/go.sum
new_case no_version  # Go would like to add one, but doesn't need it.
grep -v '^go ' sums/go.mod > no_version/app/go.mod
new_case stale_version
sed 's/^go 1.23/go 1.21/' original/app/go.mod > stale_version/app/go.mod
echo 'require rates v1.0.0' >> stale_version/app/go.mod
cp original/app/main.go stale_version/app

# Takes a case, the exit code that it should get, and variables. Only a real run that succeeds may
# change a file, and only main.go.
expect_run() {
  case=$1 expected=$2
  shift 2
  for option in --dry-run --min-size=2; do
    rm -rf copy
    cp -r "$case" copy
    status=0
    env "$@" "$PROGRAM" $option copy/app > report 2> errors || status=$?
    if [ $option != --dry-run ] && [ $status = 0 ]; then
      grep -q startEndParams copy/app/main.go
      cp "$case/app/main.go" copy/app
    fi
    if ! diff -r "$case" copy || [ $status != "$expected" ]; then
      echo "$case, $option, $*: exit $status"
      cat errors
      exit 1
    fi
  done
}

# The flags may be in the environment, or in the file that `go env -w` writes.
expect_with_flags() {
  expect_run "$1" "$2" GOFLAGS="$3"
  echo "GOFLAGS=$3" > settings
  expect_run "$1" "$2" GOFLAGS= GOENV="$PWD/settings"
}

for flags in "" -mod=readonly -mod=mod --mod=mod "'-mod=mod'" '-mod=vendor -tags=x "-mod=mod"'; do
  for case in complete no_version; do expect_with_flags $case 0 "$flags"; done
  for case in original no_sums half_of_sums stale_version; do expect_with_flags $case 2 "$flags"; done
done

# The environment's flags hide the saved ones, even if the program has no use for them.
echo GOFLAGS=-mod=mod > settings
for flags in " " -tags=x; do expect_run original 2 GOFLAGS="$flags" GOENV="$PWD/settings"; done

new_case other_name
cp sums/go.mod other_name/app/other.mod
expect_with_flags other_name 2 "-mod=mod -modfile=other.mod"

# -mod=mod also says to ignore vendor/, and the last -mod wins.
new_case stale_vendor
mkdir stale_vendor/app/vendor
expect_with_flags stale_vendor 2 ""
expect_with_flags stale_vendor 0 -mod=mod
expect_with_flags stale_vendor 2 "-mod=mod -mod=vendor"

# Go runs in the package's folder, so that's where these would write.
for name in trace runtime-trace actiongraph; do expect_with_flags complete 0 -debug-$name=log.json; done

# In a workspace, Go adds the sums that are missing to go.work.sum, even with -mod=readonly.
for case in complete no_sums half_of_sums; do
  cp -r $case work_$case
  printf 'go 1.23\n\nuse .\n' > work_$case/app/go.work
done
cp -r work_no_sums work_own_sums
cp sums/go.sum work_own_sums/app/go.work.sum
cp -r work_no_sums work_half_of_own_sums
cp half_of_sums/app/go.sum work_half_of_own_sums/app/go.work.sum
for flags in "" -mod=readonly -mod=mod; do
  for case in no_sums half_of_sums half_of_own_sums; do expect_with_flags work_$case 2 "$flags"; done
  for case in complete own_sums; do expect_with_flags work_$case 0 "$flags"; done
done
expect_run work_complete 0 GOWORK=off
cp -r no_sums work_elsewhere
printf 'go 1.23\n\nuse ./app\n' > work_elsewhere/team.work
expect_run work_elsewhere 2 GOWORK="$PWD/copy/team.work"
grep -q "go.work.sum needs updating" errors

# An import may embed all that's beside go.work, though there's no go.work.sum.
cp -r original embedding
printf 'go 1.23\n\nuse (\n.\n../app\n)\n' > embedding/rates/go.work
printf 'package rates\nimport "embed"\n//go:embed *\nvar All embed.FS\n' > embedding/rates/all.go
expect_run embedding 0 GOWORK="$PWD/copy/rates/go.work"

# An overlay still counts there. This one supplies the constant that the app uses.
for case in complete no_sums; do
  cp -r work_$case overlaid_$case
  cp original/rates/rates.go overlaid_$case
  sed 's|"rates"|("app/rates"; _ "rates.invalid")|' original/app/main.go > overlaid_$case/app/main.go
  echo '{"Replace": {"rates/rates.go": "../rates.go"}}' > overlaid_$case/app/overlay.json
done
expect_with_flags overlaid_complete 2 ""
expect_with_flags overlaid_complete 0 -overlay=overlay.json
expect_with_flags overlaid_complete 0 "-overlay=missing.json '--overlay=$PWD/copy/app/overlay.json'"
expect_with_flags overlaid_no_sums 2 -overlay=overlay.json

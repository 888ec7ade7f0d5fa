#!/bin/sh
# A dry run changes none of a module's files, and no run changes go.mod or go.sum.
set -e

mkdir -p original/app original/rates
printf 'module app\n\ngo 1.23\n\nreplace rates => ../rates\n' > original/app/go.mod
cat > original/app/main.go <<'END'
package main

import "rates"

func book(start, end int)  { quote(start, end) }
func quote(start, end int) { println(start, end) }
func main()                { book(1, rates.Hourly) }
END
printf 'module rates\n\ngo 1.23\n' > original/rates/go.mod
printf 'package rates\n\nconst Hourly = 150\n' > original/rates/rates.go

# The app's go.mod lacks a `require`.
cp -r original copy
status=0
GOFLAGS=-mod=mod "$PROGRAM" -n copy/app > report 2> errors || status=$?
diff -r original copy
[ $status = 2 ]
[ ! -s report ]
grep -q rates errors

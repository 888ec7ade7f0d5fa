#!/bin/sh
# Runs the built program, $PROGRAM, on a small module. It starts in an empty folder.
set -e

mkdir -p studio/money
printf 'module studio\n\ngo 1.23\n' > studio/go.mod
echo 'package money; type Cents int' > studio/money/money.go
echo 'package studio; import ("studio/money"; "time"); var a, b = money.Cents(1), time.Hour' \
  > studio/studio.go
[ "$("$PROGRAM" studio)" = "There's nothing to bundle." ]

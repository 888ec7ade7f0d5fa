#!/bin/sh
# Runs the built program, $PROGRAM, on a small package. It starts in an empty folder.
set -e

mkdir studio
echo 'package studio' > studio/studio.go
[ "$("$PROGRAM" studio)" = "Checked 1 file." ]

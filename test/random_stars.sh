#!/bin/sh
# Stars most of the structs that are proposed for random packages, whose functions change their
# parameters in many ways. Each has to print the same values in the same order. To try others, set
# SEEDS.
set -e
. "$(dirname "$0")/helpers"

for seed in ${SEEDS:-1 2}; do
  new_package "$seed" 150 $((1 + seed / 2 % 2))
  "$PROGRAM" --propose "$seed" > proposal
  awk '/\{/ && ++structs % 4 { printf "*" } { print }' proposal > choices
  "$PROGRAM" --choices choices "$seed" > report
  [ "$(grep -c '^\*' report)" -ge 40 ]
  expect_lines 40 'Copy[0-9]* := \*'            # copies on entry
  expect_lines 40 ':= &[a-zA-Z]*Params[0-9]*{'  # structs built once
  expect_fully_bundled
done

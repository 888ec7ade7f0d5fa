#!/bin/sh
# Gives random packages choices whose values needn't travel together, and checks that both builds of
# each still print the same values in the same order. To try others, set SEEDS.
set -e
. "$(dirname "$0")/helpers"

for seed in ${SEEDS:-1 2}; do
  new_package "$seed" 40 2
  cp -r "$seed" "$seed.original"

  # Deletes the line at fault until there's none. A struct's line takes its functions with it.
  cp "$seed/choices.txt" choices
  while status=0; "$PROGRAM" --choices choices "$seed" > report 2> errors || status=$?; [ $status != 0 ]; do
    cat errors
    [ $status = 2 ]
    [ ! -s report ]
    diff -r "$seed.original" "$seed"
    line=$(sed -n 's/^bundler: choices:\([0-9]*\): .*/\1/p' errors)
    [ -n "$line" ]
    awk -v line="$line" '/^C/ { is_gone = NR == line } !is_gone && NR != line' choices > rest
    mv rest choices
  done

  [ "$(grep -c '^  ' choices)" -ge 15 ]
  [ "$(grep -c ' removes ' report)" = "$(grep -c '^C' choices)" ]
  expect_same_output "$seed"

  # The same choices have to be accepted with stars, and change nothing that's printed.
  sed 's/^C/*C/' choices > starred
  "$PROGRAM" --choices starred "$seed.original" > starred_report
  sed 's/^C/*C/' report | cmp - starred_report
  expect_same_output "$seed.original"
done

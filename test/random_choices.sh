#!/bin/sh
# Gives random packages choices whose values needn't travel together, and checks that both builds of
# each still print the same values in the same order. To try others, set SEEDS.
set -e
. "$(dirname "$0")/run_builds"

go build -o generator "$(dirname "$0")"/generator/*.go
for seed in ${SEEDS:-1 2}; do
  echo "seed $seed"
  ./generator "$seed" 40 2 "$seed"
  run "$seed" 2 > before
  cp -r "$seed" "$seed.original"

  # Deletes the line at fault until there's none. A struct's line takes its functions with it.
  cp "$seed/choices.txt" choices
  while status=0; "$PROGRAM" --choices choices "$seed" > report 2> errors || status=$?; [ $status != 0 ]; do
    cat errors
    [ $status = 2 ]
    [ ! -s report ]
    diff -r "$seed.original" "$seed"
    line=$(sed -n 's/^bundler: choices:\([0-9]*\): .*/\1/p' errors)
    [ -n "$line" ]
    awk -v line="$line" '/^C/ { is_gone = NR == line } !is_gone && NR != line' choices > rest
    mv rest choices
  done

  [ "$(grep -c '^  ' choices)" -ge 15 ]
  [ "$(grep -c ' removes ' report)" = "$(grep -c '^C' choices)" ]
  run "$seed" 2 > after
  cmp before after

  # The same choices have to be accepted with stars, and change nothing that's printed.
  sed 's/^C/*C/' choices > starred
  "$PROGRAM" --choices starred "$seed.original" > starred_report
  sed 's/^C/*C/' report | cmp - starred_report
  run "$seed.original" 2 > after
  cmp before after
done

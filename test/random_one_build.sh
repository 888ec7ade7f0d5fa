#!/bin/sh
# Bundles random Go packages, and checks that each still prints the same values in the same order.
# To try others, set SEEDS.
set -e
. "$(dirname "$0")/helpers"

for seed in ${SEEDS:-1 2 3 4}; do test_plain_run "$seed" 1; done

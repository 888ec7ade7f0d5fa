#!/bin/sh
# Bundles random packages that have a second build, which the program can't check. Both builds have
# to print what they did before. To try others, set SEEDS.
set -e
. "$(dirname "$0")/helpers"

for seed in ${SEEDS:-1 2}; do test_plain_run "$seed" 2; done

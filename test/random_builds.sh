#!/bin/sh
# Does what random_programs.sh does, with packages that have a second build, which the program
# can't check. Both builds have to print what they did before.
SEEDS=${SEEDS:-1 2} BUILDS=2 exec sh "$(dirname "$0")/random_programs.sh"

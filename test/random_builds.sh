#!/bin/sh
# Does what random_programs.sh does, with packages that have a second build, which the program
# can't check. Both builds have to print what they did before.
BUILDS=2 exec sh "$(dirname "$0")/random_programs.sh"

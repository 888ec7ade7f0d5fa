#!/bin/sh
# Runs random_two_builds.sh on seeds whose tests, or whose first build, hide names that the other
# files use. In one script, the four seeds can take over a minute.
SEEDS="3 4" exec sh "$(dirname "$0")/random_two_builds.sh"

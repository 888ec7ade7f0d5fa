#!/bin/sh
# The other two seeds of random_builds.sh. In one script, the four can take over a minute.
SEEDS="3 4" exec sh "$(dirname "$0")/random_builds.sh"

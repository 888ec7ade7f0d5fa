#!/bin/sh
# A dot import takes names that the package never writes, so a struct can't have them.
set -e

mkdir -p dotted/shapes
printf 'module dotted\n\ngo 1.23\n' > dotted/go.mod
echo 'package shapes; type XYParams struct{}; type Unit int' > dotted/shapes/a.go
cat > dotted/a.go <<'END'
package dotted
import . "dotted/shapes"
func Draw(x, y Unit) { plot(x, y) }
func plot(x, y Unit) {}
END
"$PROGRAM" --exported dotted | grep -q "^XYParams2{X, Y}"

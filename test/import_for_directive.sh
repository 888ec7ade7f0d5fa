#!/bin/sh
# Once its parameter has moved to a struct, b.go needs its import only for the directive.
set -e

mkdir gallery
printf 'module gallery\n\ngo 1.23\n' > gallery/go.mod
cat > gallery/a.go <<'END'
package gallery
import "embed"
func show(files embed.FS, name string) { load(files, name) }
END
cat > gallery/b.go <<'END'
package gallery
import "embed"
//go:embed go.mod
var caption string
func load(files embed.FS, name string) {}
END
"$PROGRAM" gallery | grep -q "taken by show, load"
go build -C gallery .

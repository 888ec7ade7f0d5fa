#!/bin/sh
# Runs the built program, $PROGRAM, on packages with real imports. It starts in an empty folder.
set -e
tests=$(dirname "$0")

# The example becomes the expected files, and prints what it did before.
cp -r "$tests/../examples/booking" booking
go run -C booking . > before
"$PROGRAM" booking > report
diff - report <<'END'
dateVenueParams{date, venue, start, end} removes 15 arguments
  taken by quote, Studio.book, confirm
Studio.Reserve keeps its signature: it satisfies an interface
END
diff -r -x go.mod "$tests/booking.expected" booking
go run -C booking . | diff before -

# This library imports from its own module, has tests, and satisfies an imported interface.
mkdir -p studio/money
printf 'module studio\n\ngo 1.23\n' > studio/go.mod
echo 'package money; type Cents int; var Fee Cents' > studio/money/money.go
cat > studio/a.go <<'END'
package studio
import ("context"; "io"; "studio/money")
type album struct{ io.Closer }
func (album) WriteAt(p []byte, at int64) (int, error) { return store(p, at), nil }
func store(p []byte, at int64) int { return len(p) }
func charge(ctx context.Context, price, tax money.Cents) money.Cents { return total(ctx, price, tax) }
func raise() money.Cents { money.Fee++; return 0 }
func late(a, x, b money.Cents) { total(nil, a, b) }
func remind() { late(raise(), money.Fee, raise()) }
END
cat > studio/b.go <<'END'
package studio
import ("context"; cash "studio/money")
func total(ctx context.Context, price, tax cash.Cents) cash.Cents { return price + tax }
END
cat > studio/c_test.go <<'END'
package studio
import ("testing"; "studio/money")
func twice(price, tax money.Cents) int { return 2 * int(charge(nil, price, tax)) }
func TestCharge(t *testing.T) { if twice(1, 2) != 6 { t.Fail() } }
END
"$PROGRAM" studio > report
diff - report <<'END'
priceTaxParams{price, tax} removes 4 arguments
  taken by charge, total, twice
  not by late: it would reorder side effects
album.WriteAt keeps its signature: it satisfies an interface
END
go test -C studio .

# Once its parameter has moved to a struct, b.go needs its import only for the directive.
mkdir gallery
printf 'module gallery\n\ngo 1.23\n' > gallery/go.mod
cat > gallery/a.go <<'END'
package gallery
import "embed"
func show(files embed.FS, name string) { load(files, name) }
END
cat > gallery/b.go <<'END'
package gallery
import "embed"
//go:embed go.mod
var caption string
func load(files embed.FS, name string) {}
END
"$PROGRAM" gallery | grep -q "taken by show, load"
go build -C gallery .

# A file's name can say what another's constraint does.
mkdir native
system=$(go env GOOS) processor=$(go env GOARCH)
echo 'package p; func f(a, b int) { g(a, b) }' > "native/a_${system}_$processor.go"
echo 'package p; func h(a, b int) { g(a, b) }' > "native/b_${system}_test.go"
printf '//go:build %s\n\npackage p; func g(a, b int) {}' "$system" > native/c.go
"$PROGRAM" native | grep -q "taken by f, h, g"
grep -q "^type aBParams" native/c.go

# A dot import takes names that the package never writes.
mkdir -p dotted/shapes
printf 'module dotted\n\ngo 1.23\n' > dotted/go.mod
echo 'package shapes; type XYParams struct{}; type Unit int' > dotted/shapes/a.go
cat > dotted/a.go <<'END'
package dotted
import . "dotted/shapes"
func Draw(x, y Unit) { plot(x, y) }
func plot(x, y Unit) {}
END
"$PROGRAM" --exported dotted | grep -q "^XYParams2{X, Y}"

#!/bin/sh
# This library imports from its own module, has tests, and satisfies an imported interface.
set -e

mkdir -p studio/money
printf 'module studio\n\ngo 1.23\n' > studio/go.mod
echo 'package money; type Cents int; var Fee Cents' > studio/money/money.go
cat > studio/a.go <<'END'
package studio
import ("context"; "io"; "studio/money")
type album struct{ io.Closer }
func (album) WriteAt(p []byte, at int64) (int, error) { return store(p, at), nil }
func store(p []byte, at int64) int { return len(p) }
func charge(ctx context.Context, price, tax money.Cents) money.Cents { return total(ctx, price, tax) }
func raise() money.Cents { money.Fee++; return 0 }
func late(a, x, b money.Cents) { total(nil, a, b) }
func remind() { late(raise(), money.Fee, raise()) }
END
cat > studio/b.go <<'END'
package studio
import ("context"; cash "studio/money")
func total(ctx context.Context, price, tax cash.Cents) cash.Cents { return price + tax }
END
cat > studio/c_test.go <<'END'
package studio
import ("testing"; "studio/money")
func twice(price, tax money.Cents) int { return 2 * int(charge(nil, price, tax)) }
func TestCharge(t *testing.T) { if twice(1, 2) != 6 { t.Fail() } }
END
"$PROGRAM" studio > report
diff - report <<'END'
priceTaxParams{price, tax} removes 4 arguments
  taken by charge, total, twice
  not by late: it would reorder side effects
album.WriteAt keeps its signature: it satisfies an interface
END
go test -C studio .

#!/bin/sh
# README.md's example becomes the expected files, and prints what it did before.
set -e
tests=$(dirname "$0")

cp -r "$tests/../examples/booking" booking
go run -C booking . > before
"$PROGRAM" booking > report
diff - report <<'END'
dateVenueParams{date, venue, start, end} removes 15 arguments
  taken by quote, Studio.book, confirm
Studio.Reserve keeps its signature: it satisfies an interface
END
diff -r -x go.mod "$tests/booking.expected" booking
go run -C booking . | diff before -

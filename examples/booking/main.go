// A wedding photographer's booking program.
package main

import (
	"fmt"
	"time"
)

func main() {
	date := time.Date(2027, time.June, 12, 0, 0, 0, 0, time.UTC)
	venue := "Orchard Barn"
	start, end := 13*time.Hour, 22*time.Hour

	studio := &Studio{}
	fmt.Println("Estimate:", quote(date, venue, start, end))
	studio.book("Ada and Lin", date, venue, start, end)

	var desk Reserver = studio
	desk.Reserve(date, "Town Hall", 10*time.Hour, 14*time.Hour)
	desk.Reserve(date.AddDate(0, 0, 1), "Town Hall", 10*time.Hour, 12*time.Hour)
}

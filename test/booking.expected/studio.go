package main

import (
	"fmt"
	"time"
)

// Reserver is what the front desk needs.
type Reserver interface {
	Reserve(date time.Time, venue string, start, end time.Duration)
}

type Studio struct{ busyUntil time.Time }

func (s *Studio) Reserve(date time.Time, venue string, start, end time.Duration) {
	s.book("a walk-in", dateVenueParams{date: date, venue: venue, start: start, end: end})
}

// book takes the shoot if the photographer is free.
func (s *Studio) book(couple string, params dateVenueParams) {
	if params.date.Add(params.start).Before(s.busyUntil) {
		fmt.Println("Sorry,", couple, "can't be booked at", params.venue)
		return
	}
	s.busyUntil = params.date.Add(params.end)
	confirm(params, couple)
}

func confirm(params dateVenueParams, couple string) {
	fmt.Printf("Booked %s at %s on %s for $%d\n",
		couple, params.venue, params.date.Format("2 January"), quote(params))
}

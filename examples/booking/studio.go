package main

import (
	"fmt"
	"time"
)

// Reserver is what the front desk needs.
type Reserver interface {
	Reserve(date time.Time, venue string, start, end time.Duration)
}

type Studio struct{ busyUntil time.Time }

func (s *Studio) Reserve(date time.Time, venue string, start, end time.Duration) {
	s.book("a walk-in", date, venue, start, end)
}

// book takes the shoot if the photographer is free.
func (s *Studio) book(couple string, date time.Time, venue string, start, end time.Duration) {
	if date.Add(start).Before(s.busyUntil) {
		fmt.Println("Sorry,", couple, "can't be booked at", venue)
		return
	}
	s.busyUntil = date.Add(end)
	confirm(date, venue, couple, start, end)
}

func confirm(day time.Time, place, couple string, from, until time.Duration) {
	fmt.Printf("Booked %s at %s on %s for $%d\n",
		couple, place, day.Format("2 January"), quote(day, place, from, until))
}

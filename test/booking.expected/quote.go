package main

import "time"

// dateVenueParams holds values that are passed along together.
type dateVenueParams struct {
	date  time.Time
	venue string
	start time.Duration
	end   time.Duration
}

func quote(params dateVenueParams) int {
	dollars := 150 * hours(params.start, params.end)
	if params.date.Weekday() == time.Saturday {
		dollars += 200
	}
	if params.venue != "Town Hall" {
		dollars += 80 // for travel
	}
	return dollars
}

func hours(from, to time.Duration) int { return int((to - from).Hours()) }

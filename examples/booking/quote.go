package main

import "time"

func quote(date time.Time, venue string, start, end time.Duration) int {
	dollars := 150 * hours(start, end)
	if date.Weekday() == time.Saturday {
		dollars += 200
	}
	if venue != "Town Hall" {
		dollars += 80 // for travel
	}
	return dollars
}

func hours(from, to time.Duration) int { return int((to - from).Hours()) }

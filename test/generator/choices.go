// Choices for a package, made without a look at which values travel together.
package main

import (
	"fmt"
	"slices"
	"strings"
)

// Every function of every chain.
var choosable []function

// drawChoices lists structs whose functions have parameters of the right types, none of them twice.
// Other things may be wrong with a line, such as a pin or the order of side effects.
func drawChoices() string {
	var text strings.Builder
	for id := range 12 {
		kinds := make([]string, 2+random.Intn(2))
		for i := range kinds {
			kinds[i] = pick("int", "int", "int", "string", "any", "big", "counter", "record", pick(varyingKinds...))
		}
		fields := []string{"Venue", "Date", "Rate"}[:len(kinds)]
		// The random functions use each of these names, apart from booked.
		variable := pick("", " as booked", " as date", " as fmt", " as tick", " as clock")
		fmt.Fprintf(&text, "Chosen%d{%s}%s\n", id, strings.Join(fields, ", "), variable)
		for range 2 {
			for _, i := range random.Perm(len(choosable)) {
				if names := choosable[i].takeParameters(kinds); names != nil {
					fmt.Fprintf(&text, "  %s(%s)\n", choosable[i].label(), strings.Join(names, ", "))
				}
			}
		}
	}
	return text.String()
}

// takeParameters removes a parameter of each kind and returns their names, or else returns nil.
func (f *function) takeParameters(kinds []string) (names []string) {
	left := slices.Clone(f.parameters)
	random.Shuffle(len(left), func(a, b int) { left[a], left[b] = left[b], left[a] })
	for _, kind := range kinds {
		i := slices.IndexFunc(left, func(p variable) bool { return p.kind == kind })
		if i < 0 {
			return nil
		}
		names = append(names, left[i].name)
		left = slices.Delete(left, i, i+1)
	}
	f.parameters = left
	return names
}

func (f function) label() string {
	if f.receiver == "" {
		return f.name
	}
	return strings.TrimSuffix(strings.TrimPrefix(f.receiver, "*"), "[T]") + "." + f.name
}

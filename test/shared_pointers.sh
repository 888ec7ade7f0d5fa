#!/bin/sh
# A starred struct may outlive its call, be used by several goroutines at once, or belong to another
# package. No function may then see another's changes.
set -e

mkdir -p hours/user
printf 'module hours\n\ngo 1.23\n' > hours/go.mod
cat > hours/a.go <<'END'
package hours

import ("fmt"; "sync")

func Extend(start, end int) int { end++; return end - start }

func later(start, end int) func() int { return func() int { return end - start } }

func place(start, end int) *int { last := end; return &last }

func postpone(start, end int) {
	first := later(start, end)
	defer func(length int) { fmt.Println(length, first()) }(Extend(start, end))
	defer show(start, end)
	start += 5
	show(start, end)
}

func show(start, end int) { fmt.Println(start, end) }

func both(start, end, from, until int) { start = 0; show(from, until); show(start, end) }

func crowd(start, end int) {
	var group sync.WaitGroup
	lengths := make([]int, 8)
	for i := range lengths {
		group.Add(1)
		go func() { defer group.Done(); lengths[i] = Extend(start, end) + later(start, end)() }()
	}
	group.Wait()
	fmt.Println(lengths)
}

func Run() {
	start, end := 13, 22
	*place(start, end) = 0
	fmt.Println(place(start, end) == place(start, end))
	postpone(start, end)
	both(start, end, start, end)
	crowd(start, end)
	show(start, end)
}
END
cat > hours/user/main.go <<'END'
package main
import ("fmt"; "hours")
func main() {
	hours.Run()
	start, end := 9, 17
	fmt.Println(hours.Extend(start, end), hours.Extend(start, end))
}
END
go run -C hours ./user > before

{
  echo '*Span{Start, End} as span'
  printf '%s(start, end)\n' Extend later place postpone show both crowd
  echo 'both(from, until)'
} > choices
"$PROGRAM" --exported --choices choices hours | grep -q '^\*Span{Start, End}'
sed -e 's/start, end := 9, 17/mine := \&hours.Span{Start: 9, End: 17}/' -e 's/(start, end)/(mine)/g' \
  hours/user/main.go > updated
mv updated hours/user/main.go
go run -C hours ./user | diff before -

// Declarations that only some builds have, and that hide what a name means in the others.
package main

import (
	"fmt"
	"strings"
)

// The declarations of a test file, which `go run` leaves out.
var stubs strings.Builder

// Each declares an inner$ that has a send$, and gives a value of it.
var senders = []struct{ declarations, value string }{
	{"type inner$ struct{}\nfunc (inner$) send$(a, b int) { deliver$(b, a) }", "inner${}"},
	{"type inner$ struct{ send$ func(a, b int) }", `inner${func(a, b int) { fmt.Println(b, a) }}`},
	{"type inner$ interface{ send$(...int) }\ntype post$ int\nfunc (post$) send$(all ...int) { fmt.Println(all) }", "post$(0)"},
}

// hide adds declarations to the tests, or to the full build.
func hide(declarations string) {
	if hasTwoBuilds && oneIn(2) {
		files[optionalFile].WriteString(declarations)
	} else {
		stubs.WriteString(declarations)
	}
}

func numbered(id, text string) string { return "\n" + strings.ReplaceAll(text, "$", id) + "\n" }

// addHiddenSender calls a promoted member, which a method on the way to it may hide.
func addHiddenSender(number int) {
	id, sender := fmt.Sprint("S", number), senders[number%len(senders)]
	files["b.go"].WriteString(numbered(id, sender.declarations+`
type middle$ struct{ inner$ }
type outer$ struct{ middle$ }
func deliver$(a, b int) { fmt.Println("deliver$", a, b) }
func notify$(a, b int) { deliver$(a, b); outer${middle${`+sender.value+`}}.send$(a, b) }`))
	hide(numbered(id, "func ("+pick("outer$", "middle$")+") send$(a, b int) { deliver$(a, b) }"))
	starts.WriteString(numbered(id, "notify$(tick(), tick())"))
}

// addHiddenChange passes a variable twice. In between, it changes unless the stub is there.
func addHiddenChange(number int) {
	id := fmt.Sprint("C", number)
	files["b.go"].WriteString(numbered(id, `
type inner$ struct{ n int }
func (i *inner$) add$() int { i.n++; return 0 }
type middle$ struct{ inner$ }
type outer$ struct{ middle$ }
func show$(v outer$, n int) { fmt.Println(v, n) }
func report$(v outer$, n int) { show$(v, n) }
func between$(v outer$, x, n int) { show$(v, n) }`))
	hide(numbered(id, "func ("+pick("outer$", "middle$")+") add$() int { return 0 }"))
	starts.WriteString(numbered(id, "{ v, n := outer${}, 1; "+pick(
		"report$(v, n); v.add$(); report$(v, n)",
		"add := v.add$; report$(v, n); add(); report$(v, n)",
		"between$(v, v.add$(), n); report$(v, n)",
	)+" }"))
}

// addHiddenBuiltIns gives Go's own names other meanings.
func addHiddenBuiltIns() {
	files["b.go"].WriteString(`
func limits(a, b int) { fmt.Println(min(a, b), max(a, b)); narrow(a, b) }
func narrow(v, n int) { var _ int = v }
func wide(v uintptr, n int) { var _ uintptr = v }
type keeper interface{ keep(v interface{}, n int) }
type shelf struct{}
func (shelf) keep(v any, n int) { shelve(v, n) }
func shelve(v any, n int) {}
`)
	starts.WriteString("limits(tick(), tick())\n{ _, ok := any(shelf{}).(keeper); fmt.Println(ok) }\n")
	hide("\nfunc min(a, b int) int { return a }\n")
	hide("\nfunc max(a, b int) int { return b }\n")
	hide("\ntype uintptr = int\nfunc init() { v, n := 1, 2; wide(v, n); narrow(v, n) }\n")
	stubs.WriteString("\ntype any interface{}\n")
}

func addHiders() {
	for number := range 12 {
		addHiddenSender(number)
		addHiddenChange(number)
	}
	addHiddenBuiltIns()
	addFile("stubs_test.go", stubs.String())
}

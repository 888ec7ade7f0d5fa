// generator SEED CHAINS prints a random Go program, made of that many chains of functions. Each
// function prints the values that it receives, and each side effect prints itself as it happens.
package main

import (
	"fmt"
	"math/rand"
	"os"
	"slices"
	"strconv"
	"strings"
)

const prelude = `package main

import "fmt"

var clock int

func tick() int { clock++; fmt.Println("tick", clock); return clock }

func ready() chan int { c := make(chan int, 1); c <- tick(); return c }

type big [5]int

type counter int

func (c *counter) bump() int { *c += counter(tick()); return 0 }

type record struct {
	counter
	row big
}

func set[T any](place *T, value T) int { *place = value; return 0 }

func fill(row []int) int { row[1] = tick(); return 0 }

type studio struct{}
`

// Each type's format makes a value of it from an int.
var formats = map[string]string{
	"int":     "%s",
	"string":  "fmt.Sprint(%s)",
	"any":     "any(%s)",
	"big":     "big{%s}",
	"counter": "counter(%s)",
	"record":  "record{row: big{%s}}",
}

// Expressions of type int, and statements, that change the variable $ of each type. Those under ""
// suit any type. Each leaves only one sign in the code that $ changes.
var changingExpressions = map[string][]string{
	"":        {"func() int { $ = NEW; return 0 }()", "set(&$, NEW)"},
	"big":     {"fill($[:])", "set(&$[2], tick())"},
	"counter": {"$.bump()", "($).bump()", "func(bump func() int) int { return bump() }($.bump)"},
	"record":  {"$.bump()", "$.counter.bump()", "fill($.row[1:])", "set(&($.row), big{tick()})"},
}

var changingStatements = map[string][]string{
	"":       {"$ = NEW", "_, $ = 0, NEW", "for _, $ = range []TYPE{NEW} {}"},
	"int":    {"$++", "$ += tick()", "for $ = range (big{}) {}", "select { case $ = <-ready(): }"},
	"big":    {"$[3] = tick()"},
	"record": {"$.counter--", "$.row[4] = tick()"},
}

type variable struct{ name, kind string }

// fillIn replaces the words $, TYPE and NEW with the variable's name, its type and a new value.
func (v variable) fillIn(template string) string {
	return strings.NewReplacer("$", v.name, "TYPE", v.kind, "NEW", fmt.Sprintf(formats[v.kind], "tick()")).Replace(template)
}

func (v variable) change(templates map[string][]string) string {
	if own := templates[v.kind]; own != nil && !oneIn(4) {
		return v.fillIn(pick(own...))
	}
	return v.fillIn(pick(templates[""]...))
}

type function struct {
	name       string
	parameters []variable
	result     string // the name of its result, which may be empty
	isMethod   bool
	isVariadic bool
}

var random *rand.Rand

func oneIn(n int) bool { return random.Intn(n) == 0 }

func pick[T any](choices ...T) T { return choices[random.Intn(len(choices))] }

func main() {
	random = rand.New(rand.NewSource(int64(number(os.Args[1]))))
	fmt.Print(prelude)
	var calls []string
	for id := range number(os.Args[2]) {
		calls = append(calls, printChain(id))
	}
	fmt.Printf("\nfunc main() {\n%s\n}\n", strings.Join(calls, "\n"))
}

func number(text string) int {
	n, err := strconv.Atoi(text)
	if err != nil {
		panic(err)
	}
	return n
}

// printChain prints functions that draw their parameters from one pool, and call those after them.
// It returns statements for main that start the chain.
func printChain(id int) string {
	var pool []variable
	for _, name := range []string{"date", "venue", "start", "end", "rate", "params"} {
		pool = append(pool, variable{name, pick("int", "int", "string", "any", "big", "counter", "record")})
	}
	var chain []function
	for i := range 2 + random.Intn(4) {
		parameters := slices.DeleteFunc(slices.Clone(pool), func(variable) bool { return oneIn(4) })
		if oneIn(2) {
			random.Shuffle(len(parameters), func(a, b int) {
				parameters[a], parameters[b] = parameters[b], parameters[a]
			})
		}
		f := function{name: fmt.Sprintf("f%d_%d", id, i), parameters: parameters, isMethod: oneIn(3), isVariadic: oneIn(6)}
		for _, v := range pool {
			if v.kind == "int" && !slices.Contains(parameters, v) {
				f.result = v.name
			}
		}
		chain = append(chain, f)
	}
	for i, f := range chain {
		printFunction(f, chain[i+1:])
	}
	return meeting(chain[len(chain)-1]) + "{\n" + declare(pool) + call(chain[0], pool, nil) + "\n}"
}

func printFunction(f function, later []function) {
	var declared, kinds, names []string
	for _, p := range f.parameters {
		declared, kinds, names = append(declared, p.name+" "+p.kind), append(kinds, p.kind), append(names, p.name)
	}
	if f.isVariadic {
		declared, kinds, names = append(declared, "rest ...int"), append(kinds, "...int"), append(names, "rest")
	}
	receiver := map[bool]string{true: "(studio) "}[f.isMethod]
	show := fmt.Sprintf("fmt.Println(%q, %s)", f.name, strings.Join(names, ", "))
	fmt.Printf("\nfunc %s%s(%s) (%s int) {\n%s\n", receiver, f.name, list(declared), f.result, show)
	scope := f.parameters
	if f.result != "" {
		scope = append(slices.Clip(scope), variable{f.result, "int"})
	}
	for range 1 + random.Intn(3) {
		fmt.Println(statement(scope, later))
	}

	// Neither of these would stop the program from compiling if the signature changed.
	if f.isMethod && oneIn(4) {
		fmt.Printf("if _, ok := any(studio{}).(interface{ %s(%s) int }); !ok { panic(0) }\n",
			f.name, strings.Join(kinds, ", "))
	} else if oneIn(10) {
		fmt.Printf("fmt.Printf(\"%%T\\n\", %s)\n", f.reference())
	}
	fmt.Printf("%s\nreturn clock\n}\n", show)
}

func declare(variables []variable) (text string) {
	for _, v := range variables {
		text += v.fillIn(pick("$ := NEW; _ = $\n", "var $ TYPE = NEW // note\n_ = $\n", "var ($ = NEW; _ = $)\n"))
	}
	return text
}

// Most of these make the same CALL twice, since only then may a struct be built once for both.
var statements = []string{
	"CHANGE; CALL",
	"CALL; CALL",
	"CALL; CHANGE; CALL",
	"NAME := func() { CHANGE }; CALL; NAME(); CALL",
	"for i := 0; i < 2; i++ { CALL; CALL; CHANGE }",
	"defer func() { CALL }(); CALL; CHANGE",
	"defer CALL; CHANGE; CALL",
	"$, NAME := NEW, 0; _, _ = $, NAME; CALL",
	"for i := 0; i < 2; i++ { $ := NEW; _ = $; defer func() { CALL }(); CALL }",
	"for _, $ := range []TYPE{NEW, NEW} { _ = $; defer func() { CALL }(); CALL }",
	"for $, i := (NEW), 0; i < 2; $, i = (NEW), i+1 { _ = $; CALL; CALL }",
	"{ i := 0; NAME: i++; $ := NEW; _ = $; CALL; CALL; if i < 2 { goto NAME } }",
	"switch $ := (NEW); { default: _ = $; CALL; CALL }",
	"func($ TYPE) { CALL; CALL }(NEW)",
	"func() ($ TYPE) { defer func() { CALL }(); CALL; return NEW }()", // Only the return changes it.
}

func statement(scope []variable, later []function) string {
	if len(scope) == 0 || len(later) == 0 {
		return "tick()"
	}
	callee := pick(later...)
	calling := call(callee, scope, later)
	switch random.Intn(4) {
	case 0:
		return calling
	case 1:
		return expand(calling, pick(scope...))
	case 2:
		locals := slices.DeleteFunc(slices.Clone(scope), func(variable) bool { return oneIn(2) })
		return "{\n" + declare(locals) + expand(calling, pick(scope...)) + "\n}"
	}
	return calling + "\n" + meeting(callee)
}

// meeting passes new variables to a function. In each of its blocks, at most one of them changes.
func meeting(callee function) (text string) {
	var names []string
	for _, p := range callee.parameters {
		names = append(names, p.name)
	}
	for _, target := range callee.parameters {
		if oneIn(2) {
			text += "{\n" + declare(callee.parameters) + expand(callee.reference()+"("+list(names)+")", target) + "\n}\n"
		}
	}
	return text
}

// expand writes one of the statements around a call.
func expand(calling string, target variable) string {
	return strings.NewReplacer(
		"CALL", calling,
		"CHANGE", target.change(pick(changingExpressions, changingStatements)),
		"NAME", fmt.Sprint("n", random.Int()),
	).Replace(target.fillIn(pick(statements...)))
}

func call(callee function, scope []variable, later []function) string {
	var arguments []string
	for _, p := range callee.parameters {
		arguments = append(arguments, argument(p, scope, later))
	}
	if callee.isVariadic && oneIn(2) {
		arguments = append(arguments, pick("tick()", "clock", "[]int{tick()}..."))
	}
	return callee.reference() + "(" + list(arguments) + ")"
}

func argument(wanted variable, scope []variable, later []function) string {
	if slices.Contains(scope, wanted) && !oneIn(7) {
		return wanted.name
	}
	source := pick("1", "2", "clock", "tick()", "<-ready()")
	if len(scope) > 0 && oneIn(2) {
		other := pick(scope...)
		if other.kind == wanted.kind && oneIn(2) {
			return other.name
		}
		// This argument changes a variable that the same call may pass.
		source = other.change(changingExpressions)
	} else if len(later) > 0 && oneIn(4) {
		source = call(later[len(later)-1], scope, nil)
	}
	if wanted.kind == "any" {
		return source // The call converts it.
	}
	return fmt.Sprintf(formats[wanted.kind], source)
}

func (f function) reference() string { return map[bool]string{true: "studio{}."}[f.isMethod] + f.name }

func list(items []string) string {
	if len(items) > 0 && oneIn(6) {
		return "\n" + strings.Join(items, ", // note\n") + ",\n"
	}
	return strings.Join(items, pick(", ", ", ", ", /* note */ "))
}

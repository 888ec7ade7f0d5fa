// generator SEED CHAINS prints a random Go program, made of that many chains of functions. Each
// function prints the values that it receives, and each side effect prints itself as it happens.
package main

import (
	"fmt"
	"math/rand"
	"os"
	"slices"
	"strconv"
	"strings"
)

const prelude = `package main

import "fmt"

var clock int

func tick() int { clock++; fmt.Println("tick", clock); return clock }

func ready() chan int { c := make(chan int, 1); c <- tick(); return c }

type big [5]int

type studio struct{}
`

// Each type's format makes a value of it from an int.
var formats = map[string]string{"int": "%s", "string": "fmt.Sprint(%s)", "any": "%s", "big": "big{%s}"}

type variable struct{ name, kind string }

type function struct {
	name       string
	parameters []variable
	isMethod   bool
	isVariadic bool
}

var random *rand.Rand

func oneIn(n int) bool { return random.Intn(n) == 0 }

func pick[T any](choices ...T) T { return choices[random.Intn(len(choices))] }

func main() {
	random = rand.New(rand.NewSource(int64(number(os.Args[1]))))
	fmt.Print(prelude)
	var calls []string
	for id := range number(os.Args[2]) {
		calls = append(calls, printChain(id))
	}
	fmt.Printf("\nfunc main() {\n%s\n}\n", strings.Join(calls, "\n"))
}

func number(text string) int {
	n, err := strconv.Atoi(text)
	if err != nil {
		panic(err)
	}
	return n
}

// printChain prints functions that draw their parameters from one pool, and call those after them.
// It returns a call that starts the chain.
func printChain(id int) string {
	var pool []variable
	for _, name := range []string{"date", "venue", "start", "end", "rate", "params"} {
		pool = append(pool, variable{name, pick("int", "int", "int", "string", "any", "big")})
	}
	var chain []function
	for i := range 2 + random.Intn(4) {
		parameters := slices.DeleteFunc(slices.Clone(pool), func(variable) bool { return oneIn(4) })
		if oneIn(2) {
			random.Shuffle(len(parameters), func(a, b int) {
				parameters[a], parameters[b] = parameters[b], parameters[a]
			})
		}
		chain = append(chain, function{fmt.Sprintf("f%d_%d", id, i), parameters, oneIn(3), oneIn(6)})
	}
	for i, f := range chain {
		printFunction(f, chain[i+1:])
	}
	return call(chain[0], nil, nil)
}

func printFunction(f function, later []function) {
	var declared, kinds, names []string
	for _, p := range f.parameters {
		declared, kinds, names = append(declared, p.name+" "+p.kind), append(kinds, p.kind), append(names, p.name)
	}
	if f.isVariadic {
		declared, kinds, names = append(declared, "rest ...int"), append(kinds, "...int"), append(names, "rest")
	}
	receiver := map[bool]string{true: "(studio) "}[f.isMethod]
	show := fmt.Sprintf("fmt.Println(%q, %s)", f.name, strings.Join(names, ", "))
	fmt.Printf("\nfunc %s%s(%s) int {\n%s\n", receiver, f.name, list(declared), show)
	for range 1 + random.Intn(3) {
		fmt.Println(statement(f.parameters, later))
	}

	// Neither of these would stop the program from compiling if the signature changed.
	if f.isMethod && oneIn(4) {
		fmt.Printf("if _, ok := any(studio{}).(interface{ %s(%s) int }); !ok { panic(0) }\n",
			f.name, strings.Join(kinds, ", "))
	} else if oneIn(10) {
		fmt.Printf("fmt.Printf(\"%%T\\n\", %s)\n", f.reference())
	}
	fmt.Printf("%s\nreturn clock\n}\n", show)
}

func statement(scope []variable, later []function) string {
	if len(scope) == 0 || len(later) == 0 {
		return "tick()"
	}
	target, calling := pick(scope...), call(pick(later...), scope, later)
	newValue := fmt.Sprintf(formats[target.kind], "tick()")
	switch random.Intn(14) {
	case 0:
		return fmt.Sprintf("%s = %s; %s", target.name, newValue, calling)
	case 1:
		return fmt.Sprintf("{ var %s %s = %s; _ = %[1]s; %[4]s; %[4]s }", target.name, target.kind, newValue, calling)
	case 2:
		return fmt.Sprintf("%s, n%d := %s, 0; _, _ = %[1]s, n%[2]d; %[4]s", target.name, random.Int(), newValue, calling)
	case 3:
		return "defer " + calling
	case 4:
		return "defer func() { " + calling + " }()"
	}
	return calling
}

func call(callee function, scope []variable, later []function) string {
	var arguments []string
	for _, p := range callee.parameters {
		arguments = append(arguments, argument(p, scope, later))
	}
	if callee.isVariadic && oneIn(2) {
		arguments = append(arguments, pick("tick()", "clock", "[]int{tick()}..."))
	}
	return callee.reference() + "(" + list(arguments) + ")"
}

func argument(wanted variable, scope []variable, later []function) string {
	if slices.Contains(scope, wanted) && !oneIn(7) {
		return wanted.name
	}
	source := pick("1", "2", "clock", "tick()", "<-ready()")
	if len(scope) > 0 && oneIn(2) {
		other := pick(scope...)
		if other.kind == wanted.kind && oneIn(2) {
			return other.name
		}
		// This argument changes a variable that the same call may pass.
		source = fmt.Sprintf("func() int { %s = %s; return 0 }()", other.name, fmt.Sprintf(formats[other.kind], "tick()"))
	} else if len(later) > 0 && oneIn(4) {
		source = call(later[len(later)-1], scope, nil)
	}
	return fmt.Sprintf(formats[wanted.kind], source)
}

func (f function) reference() string { return map[bool]string{true: "studio{}."}[f.isMethod] + f.name }

func list(items []string) string {
	if len(items) > 0 && oneIn(6) {
		return "\n" + strings.Join(items, ", // note\n") + ",\n"
	}
	return strings.Join(items, pick(", ", ", ", ", /* note */ "))
}

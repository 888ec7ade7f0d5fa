// generator SEED CHAINS BUILDS FOLDER writes a random Go package, made of that many chains of
// functions, with one build or two. Each function prints the values that it receives, and each side
// effect prints itself as it happens. For an even seed the package is a library, and FOLDER/user is
// a program that imports it. FOLDER/choices.txt has random choices for it. For seeds 3 and 4 of
// every four, its tests hide names that the real files use.
package main

import (
	"fmt"
	"math/rand"
	"os"
	"path/filepath"
	"slices"
	"strconv"
	"strings"
)

const prelude = `
var clock int

func tick() int { clock++; fmt.Println("tick", clock); return clock }

func ready() chan int { c := make(chan int, 1); c <- tick(); return c }

type big [5]int

type counter int

func (c *counter) bump() int { *c += counter(tick()); return 0 }

type record struct {
	counter
	row big
}

func set[T any](place *T, value T) int { *place = value; return 0 }

func fill(row []int) int { row[1] = tick(); return 0 }

type studio struct{}

// Generic functions hide this T with their own.
type T int

type desk[T ~int] struct{}
`

// Each type's format makes a value of it from an int.
var formats = map[string]string{
	"int":     "%s",
	"string":  "fmt.Sprint(%s)",
	"any":     "any(%s)",
	"big":     "big{%s}",
	"counter": "counter(%s)",
	"record":  "record{row: big{%s}}",
	"T":       "T(%s)",
	"meter":   "meter(%s)",
	"window":  "window{%s, 0}",
	"handle":  "open(%s)",
}

// Expressions of type int, and statements, that change the variable $ of each type. Those under ""
// suit any type. Each leaves only one sign in the code that $ changes.
var changingExpressions = map[string][]string{
	"":        {"func() int { $ = NEW; return 0 }()", "set(&$, NEW)"},
	"big":     {"fill($[:])", "set(&$[2], tick())"},
	"counter": {"$.bump()", "($).bump()", "func(bump func() int) int { return bump() }($.bump)"},
	"record":  {"$.bump()", "$.counter.bump()", "fill($.row[1:])", "set(&($.row), big{tick()})"},
	"meter":   {"$.bump()", "func(bump func() int) int { return bump() }($.bump)"},
	"window":  {"fill($[:])", "set(&$[0], tick())"},
	"handle":  {"set(&$.n, tick())"},
}

var changingStatements = map[string][]string{
	"":       {"$ = NEW", "_, $ = 0, NEW", "for _, $ = range []TYPE{NEW} {}"},
	"int":    {"$++", "$ += tick()", "for $ = range (big{}) {}", "select { case $ = <-ready(): }"},
	"big":    {"$[3] = tick()"},
	"record": {"$.counter--", "$.row[4] = tick()"},
	"window": {"$[1] = tick()"},
	"handle": {"$.n++"},
}

type variable struct{ name, kind string }

// fillIn replaces the words $, TYPE and NEW with the variable's name, its type and a new value.
func (v variable) fillIn(template string) string {
	return strings.NewReplacer("$", v.name, "TYPE", v.kind, "NEW", fmt.Sprintf(formats[v.kind], "tick()")).Replace(template)
}

func (v variable) change(templates map[string][]string) string {
	if own := templates[v.kind]; own != nil && !oneIn(4) {
		return v.fillIn(pick(own...))
	}
	return v.fillIn(pick(templates[""]...))
}

type function struct {
	name       string
	parameters []variable
	result     string // the name of its result, which may be empty
	receiver   string // its type, if this is a method
	isGeneric  bool
	isVariadic bool
}

var random *rand.Rand

func oneIn(n int) bool { return random.Intn(n) == 0 }

func pick[T any](choices ...T) T { return choices[random.Intn(len(choices))] }

var files = map[string]*strings.Builder{optionalFile: {}, "b.go": {}, "c.go": {}, "main.go": {}}

var packageName = "main"

// The text of each file that's finished.
var wholeFiles = map[string]string{}

func addFile(name, text string) { wholeFiles[name] = "package " + packageName + "\n\n" + text }

// The statements that start the chains, and those by which another package shows their signatures.
var starts, outsideUses strings.Builder

func main() {
	seed, folder := number(os.Args[1]), os.Args[4]
	hasTwoBuilds = number(os.Args[3]) == 2
	random = rand.New(rand.NewSource(int64(seed)))
	start := "main"
	if seed%2 == 0 {
		packageName, start = "random", "Start"
	}
	for id := range number(os.Args[2]) {
		addChain(id)
		if id%10 == 0 {
			addImporters(id)
		}
		if id%10 == 0 && hasTwoBuilds {
			addLookalikes(id)
		}
	}
	if seed%4 == 3 || seed%4 == 0 {
		addHiders()
	}

	if packageName != "main" {
		addFilesOfSymbolCallers()
		save(folder, "user/main.go", fmt.Sprintf(
			"package main\nimport (\"fmt\"; \"random\")\nfunc main() {\nrandom.Start()\n%s}\n", &outsideUses))
	}
	fmt.Fprintf(files["main.go"], "%s\nfunc %s() {\n%s}\n", prelude, start, &starts)
	for file, text := range files {
		addFile(file, "import \"fmt\"\n"+text.String())
	}
	if hasTwoBuilds {
		addFilesOfBuilds()
	}
	for file, text := range wholeFiles {
		save(folder, file, text)
	}
	// Before Go 1.22, all of a loop's iterations share its variables.
	save(folder, "go.mod", "module random\n\ngo "+pick("1.21", "1.23")+"\n")
	save(folder, "choices.txt", drawChoices())
}

func save(folder, name, text string) {
	path := filepath.Join(folder, name)
	check(os.MkdirAll(filepath.Dir(path), 0o777))
	check(os.WriteFile(path, []byte(text), 0o666))
}

func check(err error) {
	if err != nil {
		panic(err)
	}
}

func number(text string) int {
	n, err := strconv.Atoi(text)
	check(err)
	return n
}

// addChain adds functions that draw their parameters from one pool, and call those after them.
func addChain(id int) {
	isGeneric := oneIn(4)
	var pool []variable
	for _, name := range []string{"date", "venue", "start", "end", "rate", "params"} {
		kind := pick("int", "int", "string", "any", "big", "counter", "record")
		if hasTwoBuilds && oneIn(4) {
			kind = pick(varyingKinds...)
		}
		if isGeneric && oneIn(3) {
			kind = "T"
		}
		pool = append(pool, variable{name, kind})
	}
	var chain []function
	for i := range 2 + random.Intn(4) {
		chain = append(chain, drawFunction(fmt.Sprintf("%s%d_%d", pick("f", "f", "f", "f", "f", "F"), id, i), pool, isGeneric))
	}
	choosable = append(choosable, chain...)

	start := "{\n" + declare(pool) + call(chain[0], pool, nil) + "\n}\n"
	for i, f := range chain {
		if i == 0 && oneIn(4) {
			fmt.Fprintf(files[optionalFile], "%s\nfunc init() %s", f.declaration(chain[1:]), start)
			start = ""
			continue
		}
		files[pick("b.go", "c.go", "main.go")].WriteString(f.declaration(chain[i+1:]))
		if f.name[0] == 'F' && f.receiver == "" && !f.isGeneric {
			fmt.Fprintf(&outsideUses, "fmt.Printf(\"%%T\\n\", random.%s)\n", f.name)
		}
		if packageName != "main" && !hasTwoBuilds && f.receiver == "" && !f.isGeneric && oneIn(8) {
			addSymbolCaller(f)
		}
		if hasTwoBuilds && f.receiver == "studio" && oneIn(3) {
			addOverride(f, pool, chain[i+1:])
		}
	}
	starts.WriteString(meeting(chain[len(chain)-1]) + start)
}

func drawFunction(name string, pool []variable, isGeneric bool) function {
	f := function{name: name, isGeneric: isGeneric, isVariadic: oneIn(6)}
	for _, v := range pool {
		if !oneIn(4) {
			f.parameters = append(f.parameters, v)
		} else if v.kind == "int" {
			f.result = v.name
		}
	}
	if oneIn(2) {
		random.Shuffle(len(f.parameters), func(a, b int) {
			f.parameters[a], f.parameters[b] = f.parameters[b], f.parameters[a]
		})
	}
	if oneIn(3) {
		f.receiver = pick("", "*") + map[bool]string{false: "studio", true: "desk[T]"}[isGeneric]
	}
	return f
}

func (f function) parameterLists() (declared, kinds, names []string) {
	for _, p := range f.parameters {
		declared, kinds, names = append(declared, p.name+" "+p.kind), append(kinds, p.kind), append(names, p.name)
	}
	if f.isVariadic {
		declared, kinds, names = append(declared, "rest ...int"), append(kinds, "...int"), append(names, "rest")
	}
	return declared, kinds, names
}

func (f function) declaration(later []function) string {
	declared, kinds, names := f.parameterLists()
	head := f.name
	if f.receiver != "" {
		head = "(" + f.receiver + ") " + f.name
	} else if f.isGeneric {
		head += "[T ~int]"
	}
	show := fmt.Sprintf("fmt.Println(%q, %s)", f.name, strings.Join(names, ", "))
	lines := []string{fmt.Sprintf("\n%sfunc %s(%s) (%s int) {", drawDirective(), head, list(declared), f.result), show}

	scope := f.parameters
	if f.result != "" {
		scope = append(slices.Clip(scope), variable{f.result, "int"})
	}
	for range 1 + random.Intn(3) {
		lines = append(lines, statement(scope, later))
		// Most other changes keep a parameter from becoming a field.
		if len(f.parameters) > 0 && !oneIn(3) {
			lines = append(lines, pick(f.parameters...).change(changingStatements))
		}
	}

	// Neither of these would stop the program from compiling if the signature changed.
	if f.receiver != "" && oneIn(4) {
		assertion := fmt.Sprintf("any(%s).(interface{ %s(%s) int })", f.receiverValue(), f.name, strings.Join(kinds, ", "))
		lines = append(lines, "if _, ok := "+strings.ReplaceAll(assertion, "T", "int")+"; !ok { panic(0) }")
	} else if oneIn(10) {
		lines = append(lines, fmt.Sprintf("fmt.Printf(\"%%T\\n\", %s)", f.reference()))
	}
	return strings.Join(append(lines, show, "return clock\n}\n"), "\n")
}

func declare(variables []variable) (text string) {
	for _, v := range variables {
		text += v.fillIn(pick("$ := NEW; _ = $\n", "var $ TYPE = NEW // note\n_ = $\n", "var ($ = NEW; _ = $)\n"))
	}
	return text
}

// Most of these make the same CALL twice, since only then may a struct be built once for both.
var statements = []string{
	"CHANGE; CALL",
	"CALL; CALL",
	"CALL; CHANGE; CALL",
	"NAME := func() { CHANGE }; CALL; NAME(); CALL",
	"for i := 0; i < 2; i++ { CALL; CALL; CHANGE }",
	"defer func() { CALL }(); CALL; CHANGE",
	"defer CALL; CHANGE; CALL",
	"$, NAME := NEW, 0; _, _ = $, NAME; CALL",
	"for i := 0; i < 2; i++ { $ := NEW; _ = $; defer func() { CALL }(); CALL }",
	"for _, $ := range []TYPE{NEW, NEW} { _ = $; defer func() { CALL }(); CALL }",
	"for $, i := (NEW), 0; i < 2; $, i = (NEW), i+1 { _ = $; CALL; CALL }",
	"{ i := 0; NAME: i++; $ := NEW; _ = $; CALL; CALL; if i < 2 { goto NAME } }",
	"switch $ := (NEW); { default: _ = $; CALL; CALL }",
	"func($ TYPE) { CALL; CALL }(NEW)",
	"func() ($ TYPE) { defer func() { CALL }(); CALL; return NEW }()", // Only the return changes it.
}

func statement(scope []variable, later []function) string {
	if len(scope) == 0 || len(later) == 0 {
		return "tick()"
	}
	callee := pick(later...)
	calling := call(callee, scope, later)
	switch random.Intn(4) {
	case 0:
		return calling
	case 1:
		return expand(calling, pick(scope...))
	case 2:
		locals := slices.DeleteFunc(slices.Clone(scope), func(variable) bool { return oneIn(2) })
		return "{\n" + declare(locals) + expand(calling, pick(scope...)) + "\n}"
	}
	return calling + "\n" + meeting(callee)
}

// meeting passes new variables to a function. In each of its blocks, at most one of them changes.
func meeting(callee function) (text string) {
	var names []string
	for _, p := range callee.parameters {
		names = append(names, p.name)
	}
	for _, target := range callee.parameters {
		if oneIn(2) {
			text += "{\n" + declare(callee.parameters) + expand(callee.reference()+"("+list(names)+")", target) + "\n}\n"
		}
	}
	return text
}

// expand writes one of the statements around a call.
func expand(calling string, target variable) string {
	choices := statements
	if target.kind == "window" || target.kind == "handle" {
		choices = choices[:len(choices)-1] // The last one would pass on a nil.
	}
	return strings.NewReplacer(
		"CALL", calling,
		"CHANGE", target.change(pick(changingExpressions, changingStatements)),
		"NAME", fmt.Sprint("n", random.Int()),
	).Replace(target.fillIn(pick(choices...)))
}

func call(callee function, scope []variable, later []function) string {
	var arguments []string
	for _, p := range callee.parameters {
		arguments = append(arguments, argument(p, scope, later))
	}
	if callee.isVariadic && oneIn(2) {
		arguments = append(arguments, pick("tick()", "clock", "[]int{tick()}..."))
	}
	reference := callee.reference()
	if slices.ContainsFunc(callee.parameters, func(p variable) bool { return p.kind == "T" }) && oneIn(2) {
		reference = strings.TrimSuffix(reference, "[T]") // Go infers it.
	}
	return reference + "(" + list(arguments) + ")"
}

func argument(wanted variable, scope []variable, later []function) string {
	if slices.Contains(scope, wanted) && !oneIn(7) {
		return wanted.name
	}
	source := pick("1", "2", "clock", "tick()", "<-ready()")
	if len(scope) > 0 && oneIn(2) {
		other := pick(scope...)
		if other.kind == wanted.kind && oneIn(2) {
			return other.name
		}
		// This argument changes a variable that the same call may pass.
		source = other.change(changingExpressions)
	} else if len(later) > 0 && oneIn(4) {
		source = call(later[len(later)-1], scope, nil)
	}
	if wanted.kind == "any" {
		return source // The call converts it.
	}
	return fmt.Sprintf(formats[wanted.kind], source)
}

func (f function) reference() string {
	if f.receiver != "" {
		return f.receiverValue() + "." + f.name
	}
	return f.name + map[bool]string{true: "[T]"}[f.isGeneric]
}

func (f function) receiverValue() string {
	return "(" + strings.Replace(f.receiver, "*", "&", 1) + "{})"
}

func list(items []string) string {
	if len(items) > 0 && oneIn(6) {
		return "\n" + strings.Join(items, ", // note\n") + ",\n"
	}
	return strings.Join(items, pick(", ", ", ", ", /* note */ "))
}

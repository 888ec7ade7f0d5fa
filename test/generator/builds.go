// A second build, with the tag `lean`, in which the same code means other things.
package main

import "fmt"

var hasTwoBuilds bool

// The lean build leaves this file out, so the others can't use a struct that's in it.
const optionalFile = "a.go"

// The second build has types whose variables change in ways that they can't in the first.
var varyingKinds = []string{"meter", "window", "handle"}

const fullTypes = `
type meter int

func (meter) bump() int { return 0 }

type window []int

type handle *struct{ n int }

func open(n int) handle { return &struct{ n int }{n} }

type ticket = int

const size = 4

type shop struct{ studio }
`

const leanTypes = `
type meter int

func (m *meter) bump() int { *m += meter(tick()); return 0 }

type window [2]int

type handle struct{ n int }

func open(n int) handle { return handle{n} }

type ticket = string

const size = 8

type shop struct{ studio }
`

func addFilesOfBuilds() {
	addFile("full.go", fullTypes)
	addFile("lean.go", leanTypes)
	for file, constraint := range map[string]string{optionalFile: "!lean", "full.go": "!lean", "lean.go": "lean"} {
		wholeFiles[file] = "//go:build " + constraint + "\n\n" + wholeFiles[file]
	}
}

// addOverride gives shop its own f in the full build. In the lean one, the call reaches studio's.
func addOverride(f function, pool []variable, later []function) {
	f.receiver = "shop"
	files[optionalFile].WriteString(f.declaration(later))
	starts.WriteString("{\n" + declare(pool) + call(f, pool, nil) + "\n}\n")
}

// addLookalikes adds functions whose parameters may have the same types in the full build alone.
func addLookalikes(id int) {
	shape := pick("%s", "[]%s", "func(%s)", "map[string]*%s")
	spellings := pick([]string{"int", "ticket"}, []string{"[4]int", "[size]int", "[2 * size / 2]int"})
	calls := ""
	for i := range 3 {
		kind := fmt.Sprintf(shape, pick(spellings...))
		fmt.Fprintf(files["b.go"], "\nfunc lookalike%d_%d(v %s, n int) { var _ %[3]s = v }\n", id, i, kind)
		calls += fmt.Sprintf("; lookalike%d_%d(v, n)", id, i)
	}
	fmt.Fprintf(files[optionalFile], "\nfunc init() { var v %s; n := 0%s }\n", fmt.Sprintf(shape, spellings[0]), calls)
}

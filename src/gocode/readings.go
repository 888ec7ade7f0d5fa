package gocode

// A test can hide one of Go's own names, or a promoted method or field. The other files then mean
// something else with it than without it, so such a package is read both ways.
//
// The rest of gocode looks at one reading at a time. Only this file combines the two, and it forbids
// whatever either of them does.

import (
	"go/ast"
	"go/token"
	"go/types"
	"slices"
)

// Reading is what's found by type-checking the package once.
type Reading struct {
	Code  *Package
	Usage *Usage
	pins  map[*types.Func]Pin
}

// Readings answers the questions that the tests may make a difference to. Its methods take the
// functions and variables of WithTests.
type Readings struct {
	WithTests Reading
	// withoutTests is nil if the tests hide nothing, or if the package doesn't compile without them.
	withoutTests *Reading
	// The readings share their syntax, but each has its own objects. Two that the same identifier
	// declares are each other's twins. So nothing in a test has one, nor has a type switch's variable.
	twins map[types.Object]types.Object
	// isSwapped holds the functions that some name means in one reading and not in the other.
	isSwapped   map[*types.Func]bool
	typeClasses []typeClass
}

// Read fails with the first error of the package and its tests.
func Read(sources []Source, libraries ExportData) (*Readings, error) {
	code, err := load(sources, libraries)
	if err != nil {
		return nil, err
	}
	platforms := findOtherPlatforms(code)
	r := &Readings{WithTests: newReading(code, platforms)}
	if !code.testsMayHide() {
		return r, nil
	}
	if real, err := code.withoutTests(libraries); err == nil {
		second := newReading(real, platforms.comparedWith(real))
		r.withoutTests = &second
		r.matchTwins()
		r.findSwapped()
	}
	return r, nil
}

func newReading(code *Package, platforms *otherPlatforms) Reading {
	usage := code.findUsage(platforms)
	return Reading{code, usage, usage.findPins()}
}

// testsMayHide is false only if the other files mean just the same without the tests.
func (p *Package) testsMayHide() bool {
	for _, name := range p.Types.Scope().Names() {
		object := p.Types.Scope().Lookup(name)
		if p.isInTest(object.Pos()) {
			if types.Universe.Lookup(name) != nil {
				return true
			}
		} else if named, isNamed := object.Type().(*types.Named); isNamed && named.Obj() == object {
			for i := range named.NumMethods() {
				if p.isInTest(named.Method(i).Pos()) {
					return true
				}
			}
		}
	}
	return false
}

func (p *Package) isInTest(position token.Pos) bool { return isTest(p.fileAt(position).Source) }

// withoutTests checks the same syntax again, and fails with its first error.
func (p *Package) withoutTests(libraries ExportData) (*Package, error) {
	real := *p
	real.Files = slices.DeleteFunc(slices.Clone(p.Files), func(file File) bool { return isTest(file.Source) })
	if problems := real.check(libraries); len(problems) > 0 {
		return nil, problems[0]
	}
	return &real, nil
}

func (r *Readings) matchTwins() {
	definitions := r.withoutTests.Code.Info.Defs
	r.twins = make(map[types.Object]types.Object, 2*len(definitions))
	for name, without := range definitions {
		if with := r.WithTests.Code.Info.Defs[name]; with != nil {
			r.twins[with], r.twins[without] = without, with
		}
	}
}

// twinOf returns nil if the object has none.
func twinOf[T types.Object](r *Readings, object T) T {
	twin, _ := r.twins[object].(T)
	return twin
}

func (r *Readings) findSwapped() {
	r.isSwapped = map[*types.Func]bool{}
	for name := range r.withoutTests.Code.Info.Uses {
		with := r.WithTests.Code.declaredFunction(name)
		if without := twinOf(r, r.withoutTests.Code.declaredFunction(name)); with != without {
			r.isSwapped[with], r.isSwapped[without] = true, true
		}
	}
}

// PinOf gives the reason that shows with the tests. But Hidden and Exported, which a reading tries
// last, give way to what the other reading shows. --exported would otherwise lift that pin too.
func (r *Readings) PinOf(function *Function) Pin {
	pin := r.WithTests.pins[function.Object]
	if r.withoutTests == nil || pin != Unpinned && pin != Hidden && pin != Exported {
		return pin
	}
	if r.isSwapped[function.Object] {
		return Hidden
	}
	if other := r.withoutTests.pins[twinOf(r, function.Object)]; other != Unpinned && other != Exported {
		return other
	}
	return pin
}

// ObstacleOf gives the obstacle that shows with the tests, or else one that only shows without them.
func (r *Readings) ObstacleOf(parameter Parameter) Obstacle {
	obstacle := r.WithTests.Usage.obstacleOf(parameter)
	if twin := twinOf(r, parameter.Object); twin != nil && obstacle == NoObstacle {
		return r.withoutTests.Usage.obstacleByUse[twin]
	}
	return obstacle
}

// MayChange reports whether a local variable may get another value after its first.
func (r *Readings) MayChange(variable *types.Var) bool {
	twin := twinOf(r, variable)
	return r.WithTests.Usage.mayChange[variable] || twin != nil && r.withoutTests.Usage.mayChange[twin]
}

func (r *Readings) Effect(expression ast.Expr) Effect {
	effect := r.WithTests.Usage.effect(expression)
	if r.withoutTests != nil && !r.WithTests.Code.isInTest(expression.Pos()) {
		return max(effect, r.withoutTests.Usage.effect(expression))
	}
	return effect
}

// typeClass is the type of some variables that one field could hold.
type typeClass struct {
	withTests    spelledType
	withoutTests types.Type // nil while none of them has a twin
}

// TypeID gives variables the same number if their types are identical in both readings, and on
// every platform.
func (r *Readings) TypeID(variable *types.Var) int {
	spelled, twin := r.WithTests.Usage.platforms.spell(variable.Type()), twinOf(r, variable)
	for id := range r.typeClasses {
		if class := &r.typeClasses[id]; class.withTests.isIdenticalTo(spelled) && class.admit(twin) {
			return id
		}
	}
	class := typeClass{withTests: spelled}
	class.admit(twin)
	r.typeClasses = append(r.typeClasses, class)
	return len(r.typeClasses) - 1
}

// admit reports whether a variable with this twin, or with none, can join the class. A test's
// variable may have begun it, so the first twin to join decides its type without the tests. Otherwise
// two real variables whose types differ there could both join.
func (class *typeClass) admit(twin *types.Var) bool {
	if twin == nil {
		return true
	}
	if class.withoutTests == nil {
		class.withoutTests = twin.Type()
	}
	return types.Identical(class.withoutTests, twin.Type())
}

// checkRevision fails unless the revised package compiles in each reading that the original did.
func checkRevision(revised, originals []Source, libraries ExportData) error {
	code, err := load(revised, libraries)
	if err != nil || !code.testsMayHide() {
		return err
	}
	if _, err := code.withoutTests(libraries); err != nil && CompilesWithoutTests(originals, libraries) {
		return err
	}
	return nil
}

func CompilesWithoutTests(sources []Source, libraries ExportData) bool {
	_, err := load(slices.DeleteFunc(slices.Clone(sources), isTest), libraries)
	return err == nil
}

package gocode

// A file that only some builds have can hide one of Go's own names, or a promoted method or field.
// The other files then mean something else with it than without it.

import (
	"go/ast"
	"go/token"
	"go/types"
	"slices"
)

// testsMayHide is false only if the other files mean just the same without the tests.
func (p *Package) testsMayHide() bool {
	for _, name := range p.Types.Scope().Names() {
		object := p.Types.Scope().Lookup(name)
		if p.isInTest(object) {
			if types.Universe.Lookup(name) != nil {
				return true
			}
		} else if named, isNamed := object.Type().(*types.Named); isNamed && named.Obj() == object {
			for i := range named.NumMethods() {
				if p.isInTest(named.Method(i)) {
					return true
				}
			}
		}
	}
	return false
}

func (p *Package) isInTest(object types.Object) bool { return isTest(p.fileAt(object.Pos()).Source) }

// checkWithoutTests sets withoutTests and twins, or else errorWithoutTests.
func (p *Package) checkWithoutTests(libraries ExportData) {
	real := *p
	real.Files = slices.DeleteFunc(slices.Clone(p.Files), func(file File) bool { return isTest(file.Source) })
	if problems := real.check(libraries); len(problems) > 0 {
		p.errorWithoutTests = problems[0]
		return
	}
	p.withoutTests, p.twins = &real, map[*types.Var]*types.Var{}
	for name, object := range real.Info.Defs {
		if twin, isVariable := object.(*types.Var); isVariable {
			p.twins[p.Info.Defs[name].(*types.Var)] = twin
		}
	}
}

// addUsageWithoutTests adds what only shows once the tests are left out.
func (u *Usage) addUsageWithoutTests() {
	u.withoutTests = u.code.withoutTests.FindUsage()
	for variable, twin := range u.code.twins {
		if u.withoutTests.IsChanged[twin] {
			u.IsChanged[variable] = true
		}
		u.needVariable(variable, u.withoutTests.needsVariable[twin])
	}
}

// pinsOfOtherBuilds finds the functions, by their positions, that have to keep their signatures for
// the sake of the build without the tests, or of another platform's.
func (u *Usage) pinsOfOtherBuilds() map[token.Pos]Pin {
	p := u.code
	pins := map[token.Pos]Pin{}
	for _, call := range u.Calls {
		hidesBuiltIn := call.Callee.Signature().Recv() == nil && types.Universe.Lookup(call.Callee.Name()) != nil
		if hidesBuiltIn && !p.fileAt(call.Callee.Pos()).isBuiltWith(p.Files[call.File]) {
			pins[call.Callee.Pos()] = Hidden
		}
	}
	if p.hasOtherBuilds {
		rivals := p.rivalsOfMethods()
		for _, function := range u.Functions {
			if function.Syntax.Recv != nil && rivals[function.Object.Name()] {
				pins[function.Object.Pos()] = Hidden
			}
		}
	}
	if u.withoutTests == nil {
		return pins
	}

	realPins := u.withoutTests.FindPins()
	for _, function := range u.withoutTests.Functions {
		if pin := realPins.Of(function); pin != Unpinned && pin != Exported {
			pins[function.Object.Pos()] = pin
		}
	}
	for name := range p.withoutTests.Info.Uses {
		if with, without := p.functionNamedBy(name), p.withoutTests.functionNamedBy(name); with != without {
			pins[with], pins[without] = Hidden, Hidden
		}
	}
	return pins
}

// functionNamedBy returns the position of a Function, or else token.NoPos.
func (p *Package) functionNamedBy(name *ast.Ident) token.Pos {
	if function := p.declaredFunction(name); function != nil {
		return function.Pos()
	}
	return token.NoPos
}

// rivalsOfMethods finds each name that's used after a dot, and that belongs to an interface's method
// or to a field that can be called.
func (p *Package) rivalsOfMethods() map[string]bool {
	isSelected, rivals := map[string]bool{}, map[string]bool{}
	for selector := range p.Info.Selections {
		isSelected[selector.Sel.Name] = true
	}
	for name, object := range p.Info.Defs {
		if isSelected[name.Name] && isRivalOfMethod(object) {
			rivals[name.Name] = true
		}
	}
	return rivals
}

func isRivalOfMethod(object types.Object) bool {
	switch object := object.(type) {
	case *types.Func:
		receiver := object.Signature().Recv()
		return receiver != nil && types.IsInterface(receiver.Type())
	case *types.Var:
		_, isFunction := object.Type().Underlying().(*types.Signature)
		return object.IsField() && (isFunction || hasTypeParameter(object.Type()))
	}
	return false
}

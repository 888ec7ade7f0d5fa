package gocode

// A file that only some builds have can hide one of Go's own names, or a promoted method or field.
// The other files then mean something else with it than without it.

import (
	"go/ast"
	"go/token"
	"go/types"
	"slices"
)

// testsMayHide is false only if the other files mean just the same without the tests.
func (p *Package) testsMayHide() bool {
	for _, name := range p.Types.Scope().Names() {
		object := p.Types.Scope().Lookup(name)
		if p.isInTest(object) {
			if types.Universe.Lookup(name) != nil {
				return true
			}
		} else if named, isNamed := object.Type().(*types.Named); isNamed && named.Obj() == object {
			for i := range named.NumMethods() {
				if p.isInTest(named.Method(i)) {
					return true
				}
			}
		}
	}
	return false
}

func (p *Package) isInTest(object types.Object) bool { return isTest(p.fileAt(object.Pos()).Source) }

// checkWithoutTests sets withoutTests and twins, or else errorWithoutTests.
func (p *Package) checkWithoutTests(libraries ExportData) {
	real := *p
	real.Files = slices.DeleteFunc(slices.Clone(p.Files), func(file File) bool { return isTest(file.Source) })
	if problems := real.check(libraries); len(problems) > 0 {
		p.errorWithoutTests = problems[0]
		return
	}
	p.withoutTests, p.twins = &real, map[*types.Var]*types.Var{}
	for name, object := range real.Info.Defs {
		if twin, isVariable := object.(*types.Var); isVariable {
			p.twins[p.Info.Defs[name].(*types.Var)] = twin
		}
	}
}

// addUsageWithoutTests adds what only shows once the tests are left out.
func (u *Usage) addUsageWithoutTests() {
	u.withoutTests = u.code.withoutTests.FindUsage()
	for variable, twin := range u.code.twins {
		if u.withoutTests.IsChanged[twin] {
			u.IsChanged[variable] = true
		}
		u.needVariable(variable, u.withoutTests.needsVariable[twin])
	}
}

// pinsOfOtherBuilds finds the functions, by their positions, that have to keep their signatures for
// the sake of the build without the tests, or of another platform's.
func (u *Usage) pinsOfOtherBuilds(outsideNames map[string]bool) map[token.Pos]Pin {
	p := u.code
	pins := map[token.Pos]Pin{}
	for _, call := range u.Calls {
		hidesBuiltIn := call.Callee.Signature().Recv() == nil && types.Universe.Lookup(call.Callee.Name()) != nil
		if hidesBuiltIn && !p.fileAt(call.Callee.Pos()).isBuiltWith(p.Files[call.File]) {
			pins[call.Callee.Pos()] = Hidden
		}
	}
	if p.hasOtherBuilds {
		contested := u.contestedNames(outsideNames)
		for _, function := range u.Functions {
			if function.Syntax.Recv != nil && contested[function.Object.Name()] {
				pins[function.Object.Pos()] = Hidden
			}
		}
	}
	if u.withoutTests == nil {
		return pins
	}

	realPins := u.withoutTests.FindPins()
	for _, function := range u.withoutTests.Functions {
		if pin := realPins.Of(function); pin != Unpinned && pin != Exported {
			pins[function.Object.Pos()] = pin
		}
	}
	for name := range p.withoutTests.Info.Uses {
		if with, without := p.functionNamedBy(name), p.withoutTests.functionNamedBy(name); with != without {
			pins[with], pins[without] = Hidden, Hidden
		}
	}
	return pins
}

// functionNamedBy returns the position of a Function, or else token.NoPos.
func (p *Package) functionNamedBy(name *ast.Ident) token.Pos {
	if function := p.declaredFunction(name); function != nil {
		return function.Pos()
	}
	return token.NoPos
}

// contestedNames finds each name after a dot that may mean a method on one platform, and on another
// an interface's method or a field that can be called.
func (u *Usage) contestedNames(outsideNames map[string]bool) map[string]bool {
	p := u.code
	hasRival, contested := map[string]bool{}, map[string]bool{}
	for name, object := range p.Info.Defs {
		if isRivalOfMethod(object) {
			hasRival[name.Name] = true
		}
	}
	isChosenByBuild := u.typesChosenByBuild(outsideNames)
	for selector, selection := range p.Info.Selections {
		member := selection.Obj()
		if !hasRival[member.Name()] || selection.Kind() == types.FieldVal && !isRivalOfMethod(member) {
			continue
		}
		if len(selection.Index()) > 1 || u.mayBeLeftOut(member, selector.Pos()) ||
			isChosenByBuild[nameOf(pointee(selection.Recv()))] {
			contested[member.Name()] = true
		}
	}
	return contested
}

// typesChosenByBuild finds the types that a platform's own declarations stand for, hold or return,
// where another platform may have its own of the same names.
func (u *Usage) typesChosenByBuild(outsideNames map[string]bool) map[*types.TypeName]bool {
	p := u.code
	found := map[*types.TypeName]bool{}
	add := func(declared types.Object, t types.Type) {
		if p.fileAt(declared.Pos()).isConstrained() && outsideNames[declared.Name()] {
			walkType(t, func(part types.Type) { found[nameOf(part)] = nameOf(part) != nil })
		}
	}
	for _, function := range u.Functions {
		add(function.Object, function.Object.Signature().Results())
	}
	for _, name := range p.Types.Scope().Names() {
		switch object := p.Types.Scope().Lookup(name).(type) {
		case *types.Var, *types.Const:
			add(object, object.Type())
		case *types.TypeName:
			add(object, object.Type())
			add(object, u.writtenTypes[object])
		}
	}
	return found
}

func isRivalOfMethod(object types.Object) bool {
	switch object := object.(type) {
	case *types.Func:
		receiver := object.Signature().Recv()
		return receiver != nil && types.IsInterface(receiver.Type())
	case *types.Var:
		_, isFunction := object.Type().Underlying().(*types.Signature)
		return object.IsField() && (isFunction || hasTypeParameter(object.Type()))
	}
	return false
}

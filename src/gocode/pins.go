package gocode

import (
	"go/ast"
	"go/types"
	"slices"
)

// Pin is a reason why a function has to keep its signature. The names are those in golang.stet.
type Pin string

const (
	Unpinned           Pin = ""
	SatisfiesInterface Pin = "satisfies_interface"
	UsedAsValue        Pin = "used_as_value"
	GivenResults       Pin = "given_results"
	Generated          Pin = "generated"
	NamedOutside       Pin = "named_outside"
	Linked             Pin = "linked"
	Ambiguous          Pin = "ambiguous"
	Reflected          Pin = "reflected"
	Hidden             Pin = "hidden"
	Exported           Pin = "exported"
)

// pinFinder knows which functions have to keep their signatures, in one reading.
type pinFinder struct {
	code             *Package
	byUse            map[*types.Func]Pin
	hidesBuiltIn     map[*types.Func]bool
	contestedNames   map[string]bool
	interfaceMethods map[string][]*types.Func
	outsideNames     map[string]bool
	linkedNames      map[string]bool
	ambiguousNames   map[string]bool
	// isClosed says that only the checked files can put the package's values in an interface.
	isClosed   bool
	boxedTypes map[*types.Named]bool
}

func (u *Usage) findPins() map[*types.Func]Pin {
	p := u.code
	finder := pinFinder{
		code:             p,
		byUse:            u.pinsByUse(),
		hidesBuiltIn:     u.hidersOfBuiltIns(),
		contestedNames:   u.platforms.contestedNames(u.Functions),
		interfaceMethods: p.interfaceMethods(),
		outsideNames:     u.platforms.outsideNames,
		linkedNames:      p.linkedNames(),
		ambiguousNames:   u.platforms.ambiguousNames(u.Functions),
		isClosed:         p.isProgram && len(p.Outside) == 0 && !u.platforms.exist,
		boxedTypes:       p.boxedTypes(),
	}
	pins := map[*types.Func]Pin{}
	for _, function := range u.Functions {
		pins[function.Object] = finder.pinOf(function)
	}
	return pins
}

func (finder *pinFinder) pinOf(function *Function) Pin {
	object, name := function.Object, function.Object.Name()
	isMethod := function.Syntax.Recv != nil
	switch {
	case isMethod && finder.matchesInterface(object):
		return SatisfiesInterface
	case finder.byUse[object] != Unpinned:
		return finder.byUse[object]
	case finder.code.Files[function.File].isGenerated:
		return Generated
	case finder.outsideNames[name]:
		return NamedOutside
	case function.Syntax.Body == nil || finder.linkedNames[name] || function.hasDirective():
		return Linked
	case isMethod && finder.ambiguousNames[name]:
		return Ambiguous
	case object.Exported() && isMethod && (!finder.isClosed || finder.boxedTypes[function.receiverType()]):
		return Reflected
	case finder.hidesBuiltIn[object] || isMethod && finder.contestedNames[name]:
		return Hidden
	case finder.code.Exports(function):
		return Exported
	}
	return Unpinned
}

// Exports reports whether other packages can call the function by name.
func (p *Package) Exports(function *Function) bool {
	return function.Object.Exported() && !p.isProgram
}

// hasWorkingMain tells a program from a plugin, whose host looks its functions up by name. A plugin
// has no main function outside its tests, or one with no statements.
func (p *Package) hasWorkingMain() bool {
	for _, file := range p.Files {
		for _, declaration := range file.Syntax.Decls {
			function, isFunction := declaration.(*ast.FuncDecl)
			if isFunction && function.Recv == nil && function.Name.Name == "main" && !isTest(file.Source) {
				return function.Body != nil && slices.ContainsFunc(function.Body.List, isWritten)
			}
		}
	}
	return false
}

// A lone semicolon parses as a statement, but go/format removes it.
func isWritten(statement ast.Stmt) bool {
	_, isEmpty := statement.(*ast.EmptyStmt)
	return !isEmpty
}

func (u *Usage) pinsByUse() map[*types.Func]Pin {
	p := u.code
	pins := map[*types.Func]Pin{}
	isCalled := map[*ast.Ident]bool{}
	for _, call := range u.Calls {
		isCalled[p.calledName(call.Syntax)] = true
		if p.Files[call.File].isGenerated {
			pins[call.Callee] = Generated
		}
		if arguments := call.Syntax.Args; len(arguments) == 1 {
			if _, isSeveral := p.Info.TypeOf(arguments[0]).(*types.Tuple); isSeveral {
				pins[call.Callee] = GivenResults
			}
		}
	}
	for name := range p.Info.Uses {
		if function := p.declaredFunction(name); function != nil && !isCalled[name] {
			pins[function] = UsedAsValue
		}
	}
	return pins
}

// hidersOfBuiltIns finds the functions with a built-in name that a file may call without having them.
// That call then means Go's own function, whether it's a platform or the lack of tests that leaves
// theirs out.
func (u *Usage) hidersOfBuiltIns() map[*types.Func]bool {
	p := u.code
	found := map[*types.Func]bool{}
	for _, call := range u.Calls {
		hasBuiltInName := call.Callee.Signature().Recv() == nil && types.Universe.Lookup(call.Callee.Name()) != nil
		if hasBuiltInName && !p.fileAt(call.Callee.Pos()).isBuiltWith(p.Files[call.File]) {
			found[call.Callee] = true
		}
	}
	return found
}

// matchesInterface asks only for one matching method, and not whether the receiver has the
// interface's others, since a type that embeds the receiver may supply those.
func (finder *pinFinder) matchesInterface(method *types.Func) bool {
	own := method.Signature()
	for _, candidate := range finder.interfaceMethods[method.Id()] {
		wanted := candidate.Signature()
		isGeneric := hasTypeParameter(own) || hasTypeParameter(wanted)
		if types.Identical(own, wanted) || isGeneric && own.Params().Len() == wanted.Params().Len() {
			return true
		}
	}
	return false
}

// interfaceMethods finds the methods of each interface that the package writes or imports.
func (p *Package) interfaceMethods() map[string][]*types.Func {
	methods := map[string][]*types.Func{}
	isAdded := map[*types.Interface]bool{}
	add := func(t types.Type) {
		if found, isInterface := t.Underlying().(*types.Interface); isInterface && !isAdded[found] {
			isAdded[found] = true
			for i := range found.NumMethods() {
				method := found.Method(i)
				methods[method.Id()] = append(methods[method.Id()], method)
			}
		}
	}
	for _, expression := range p.Info.Types {
		add(expression.Type)
	}
	for _, library := range p.Types.Imports() {
		for _, visible := range append([]*types.Package{library}, library.Imports()...) {
			for _, name := range visible.Scope().Names() {
				add(visible.Scope().Lookup(name).Type())
			}
		}
	}
	return methods
}

package gocode

// A file that only some builds have can hide one of Go's own names, or a promoted method or field.
// The other files then mean something else with it than without it.

import (
	"go/types"
)

// hidersOfBuiltIns finds the functions with a built-in name that a file may call without having them.
func (u *Usage) hidersOfBuiltIns() map[*types.Func]bool {
	p := u.code
	found := map[*types.Func]bool{}
	for _, call := range u.Calls {
		hasBuiltInName := call.Callee.Signature().Recv() == nil && types.Universe.Lookup(call.Callee.Name()) != nil
		if hasBuiltInName && !p.fileAt(call.Callee.Pos()).isBuiltWith(p.Files[call.File]) {
			found[call.Callee] = true
		}
	}
	return found
}

// contestedNames finds each name after a dot that may mean a method on one platform, and on another
// an interface's method or a field that can be called.
func (u *Usage) contestedNames(outsideNames map[string]bool) map[string]bool {
	p := u.code
	if !p.hasOtherBuilds {
		return nil
	}
	hasRival, contested := map[string]bool{}, map[string]bool{}
	for name, object := range p.Info.Defs {
		if isRivalOfMethod(object) {
			hasRival[name.Name] = true
		}
	}
	isChosenByBuild := u.typesChosenByBuild(outsideNames)
	for selector, selection := range p.Info.Selections {
		member := selection.Obj()
		if !hasRival[member.Name()] || selection.Kind() == types.FieldVal && !isRivalOfMethod(member) {
			continue
		}
		if len(selection.Index()) > 1 || u.mayBeLeftOut(member, selector.Pos()) ||
			isChosenByBuild[nameOf(pointee(selection.Recv()))] {
			contested[member.Name()] = true
		}
	}
	return contested
}

// typesChosenByBuild finds the types that a platform's own declarations stand for, hold or return,
// where another platform may have its own of the same names.
func (u *Usage) typesChosenByBuild(outsideNames map[string]bool) map[*types.TypeName]bool {
	p := u.code
	found := map[*types.TypeName]bool{}
	add := func(declared types.Object, t types.Type) {
		if p.fileAt(declared.Pos()).isConstrained() && outsideNames[declared.Name()] {
			walkType(t, func(part types.Type) { found[nameOf(part)] = nameOf(part) != nil })
		}
	}
	for _, function := range u.Functions {
		add(function.Object, function.Object.Signature().Results())
	}
	for _, name := range p.Types.Scope().Names() {
		switch object := p.Types.Scope().Lookup(name).(type) {
		case *types.Var, *types.Const:
			add(object, object.Type())
		case *types.TypeName:
			add(object, object.Type())
			add(object, u.writtenTypes[object])
		}
	}
	return found
}

func isRivalOfMethod(object types.Object) bool {
	switch object := object.(type) {
	case *types.Func:
		receiver := object.Signature().Recv()
		return receiver != nil && types.IsInterface(receiver.Type())
	case *types.Var:
		_, isFunction := object.Type().Underlying().(*types.Signature)
		return object.IsField() && (isFunction || hasTypeParameter(object.Type()))
	}
	return false
}

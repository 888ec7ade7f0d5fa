package gocode

// Another platform, or a tag, may leave out some of the checked files and add some of those Outside.
// That build can't be type-checked here, so only three things are known about it: which checked
// files it may lack, which names the Outside files use, and which types and pointer methods they
// declare. This file says what follows from those. The build without the tests can be checked, and
// is readings.go's job.

import (
	"go/ast"
	"go/parser"
	"go/token"
	"go/types"
	"slices"
	"sync"
)

// otherPlatforms says how those builds may differ from one reading of the package.
type otherPlatforms struct {
	// exist says that a platform or a tag decides which Go files the package has, counting its tests.
	exist bool
	// outsideNames are those by which the Outside files could refer to the package's functions.
	outsideNames    map[string]bool
	declaredOutside func() declaredNames // parses the Outside files, once, if that's needed

	code         *Package
	writtenTypes map[types.Object]types.Type // the B of each `type A B` or `type A = B` outside a function
}

// declaredNames holds what the package's files for other platforms declare.
type declaredNames struct{ types, pointerMethods map[string]bool }

// findOtherPlatforms takes the package with its tests.
func findOtherPlatforms(p *Package) *otherPlatforms {
	o := otherPlatforms{
		exist:           slices.ContainsFunc(p.Files, File.isConstrained),
		outsideNames:    map[string]bool{},
		declaredOutside: sync.OnceValue(p.parseOutside),
	}
	for _, source := range p.Outside {
		names := identifiers(source) // A Go file's first is the name of its package.
		sharesScope := !isGo(source) || len(names) > 0 && names[0] == p.Types.Name()
		o.exist = o.exist || sharesScope && isGo(source)
		for _, name := range names {
			if sharesScope || token.IsExported(name) {
				o.outsideNames[name] = true
			}
		}
	}
	return o.comparedWith(p)
}

// comparedWith returns the same platforms, for a reading of the same folder.
func (o otherPlatforms) comparedWith(code *Package) *otherPlatforms {
	o.code, o.writtenTypes = code, map[types.Object]types.Type{}
	for _, file := range code.Files {
		for _, spec := range typeSpecs(file.Syntax) {
			o.writtenTypes[code.Info.Defs[spec.Name]] = code.Info.TypeOf(spec.Type)
		}
	}
	return &o
}

func (p *Package) parseOutside() declaredNames {
	found := declaredNames{map[string]bool{}, map[string]bool{}}
	for _, source := range p.Outside {
		if !isGo(source) {
			continue
		}
		// A file that doesn't parse is in no build that works, so any part of it will do.
		syntax, _ := parser.ParseFile(token.NewFileSet(), "", source.Text, parser.SkipObjectResolution)
		if syntax.Name.Name != p.Types.Name() {
			continue
		}
		for _, spec := range typeSpecs(syntax) {
			found.types[spec.Name.Name] = true
		}
		for _, declaration := range syntax.Decls {
			if method, isFunction := declaration.(*ast.FuncDecl); isFunction && method.Recv.NumFields() == 1 {
				if _, isStar := ast.Unparen(method.Recv.List[0].Type).(*ast.StarExpr); isStar {
					found.pointerMethods[method.Name.Name] = true
				}
			}
		}
	}
	return found
}

func typeSpecs(file *ast.File) (specs []*ast.TypeSpec) {
	for _, declaration := range file.Decls {
		if general, isGeneral := declaration.(*ast.GenDecl); isGeneral && general.Tok == token.TYPE {
			for _, spec := range general.Specs {
				specs = append(specs, spec.(*ast.TypeSpec))
			}
		}
	}
	return specs
}

// mayLack reports whether some platform builds the code at use without the declaration.
func (o *otherPlatforms) mayLack(declared types.Object, use token.Pos) bool {
	p := o.code
	return o.exist && declared.Pkg() == p.Types && !p.fileAt(declared.Pos()).isBuiltWith(p.fileAt(use))
}

// mayRedeclare reports whether some platform builds the code at use with its own declaration of t.
// It says nothing of t's elements and fields.
func (o *otherPlatforms) mayRedeclare(t types.Type, use token.Pos) bool {
	name := nameOf(t)
	if name == nil {
		return false
	}
	return o.mayLack(name, use) && o.declaredOutside().types[name.Name()] || o.mayRedeclare(o.writtenTypes[name], use)
}

// mayReplaceMember reports whether a field or a method may be a pointer method on some platform,
// which could hide it, replace it, or leave it out and so reach a promoted one.
func (o *otherPlatforms) mayReplaceMember(selector *ast.SelectorExpr) bool {
	if !o.exist {
		return false
	}
	selection := o.code.Info.Selections[selector]
	isPromoted := len(selection.Index()) > 1
	isLeftOut := selection.Kind() == types.MethodVal && o.mayLack(selection.Obj(), selector.Pos())
	return (isPromoted || isLeftOut) && o.declaredOutside().pointerMethods[selector.Sel.Name] ||
		isLeftOut && embeds(selection.Recv())
}

// mayChangeLength looks for an array whose length another platform's constants might change.
func (o *otherPlatforms) mayChangeLength(written ast.Expr) bool {
	if !o.exist {
		return false
	}
	for node := range ast.Preorder(written) {
		if array, isArray := node.(*ast.ArrayType); isArray && array.Len != nil {
			if _, isNumber := array.Len.(*ast.BasicLit); !isNumber {
				return true
			}
		}
	}
	return false
}

// spelledType is a type with its aliases, which may stand for other types on another platform.
type spelledType struct {
	types.Type
	aliases []*types.TypeName // in the order of walkType, with nil for each part that isn't one
}

func (o *otherPlatforms) spell(t types.Type) spelledType {
	if !o.exist {
		return spelledType{t, nil}
	}
	return spelledType{t, aliasesIn(t)}
}

func (s spelledType) isIdenticalTo(other spelledType) bool {
	return types.Identical(s.Type, other.Type) && slices.Equal(s.aliases, other.aliases)
}

func aliasesIn(t types.Type) (aliases []*types.TypeName) {
	walkType(t, func(part types.Type) {
		if alias, isAlias := part.(*types.Alias); !isAlias {
			aliases = append(aliases, nil)
		} else if alias.Obj().Pkg() != nil { // `any` is the same everywhere.
			aliases = append(aliases, alias.Obj())
		}
	})
	return aliases
}

// ambiguousNames finds the names that several methods have, since a call of one may mean another
// on some platform.
func (o *otherPlatforms) ambiguousNames(functions []*Function) map[string]bool {
	if !o.exist {
		return nil
	}
	isSeen, ambiguous := map[string]bool{}, map[string]bool{}
	for _, function := range functions {
		if name := function.Object.Name(); function.Syntax.Recv != nil {
			ambiguous[name] = isSeen[name]
			isSeen[name] = true
		}
	}
	return ambiguous
}

// contestedNames finds each name after a dot that may mean a method on one platform, and on another
// an interface's method or a field that can be called.
func (o *otherPlatforms) contestedNames(functions []*Function) map[string]bool {
	if !o.exist {
		return nil
	}
	p := o.code
	hasRival, contested := map[string]bool{}, map[string]bool{}
	for name, object := range p.Info.Defs {
		if isRivalOfMethod(object) {
			hasRival[name.Name] = true
		}
	}
	isChosenByPlatform := o.typesChosenByPlatform(functions)
	for selector, selection := range p.Info.Selections {
		member := selection.Obj()
		if !hasRival[member.Name()] || selection.Kind() == types.FieldVal && !isRivalOfMethod(member) {
			continue
		}
		if len(selection.Index()) > 1 || o.mayLack(member, selector.Pos()) ||
			isChosenByPlatform[nameOf(pointee(selection.Recv()))] {
			contested[member.Name()] = true
		}
	}
	return contested
}

// typesChosenByPlatform finds the types that a platform's own declarations stand for, hold or return,
// where another platform may have its own of the same names.
func (o *otherPlatforms) typesChosenByPlatform(functions []*Function) map[*types.TypeName]bool {
	p := o.code
	found := map[*types.TypeName]bool{}
	add := func(declared types.Object, t types.Type) {
		if p.fileAt(declared.Pos()).isConstrained() && o.outsideNames[declared.Name()] {
			walkType(t, func(part types.Type) { found[nameOf(part)] = nameOf(part) != nil })
		}
	}
	for _, function := range functions {
		add(function.Object, function.Object.Signature().Results())
	}
	for _, name := range p.Types.Scope().Names() {
		switch object := p.Types.Scope().Lookup(name).(type) {
		case *types.Var, *types.Const:
			add(object, object.Type())
		case *types.TypeName:
			add(object, object.Type())
			add(object, o.writtenTypes[object])
		}
	}
	return found
}

func isRivalOfMethod(object types.Object) bool {
	switch object := object.(type) {
	case *types.Func:
		receiver := object.Signature().Recv()
		return receiver != nil && types.IsInterface(receiver.Type())
	case *types.Var:
		_, isFunction := object.Type().Underlying().(*types.Signature)
		return object.IsField() && (isFunction || hasTypeParameter(object.Type()))
	}
	return false
}

package gocode

// A program can tell a variable from a field by its address, or by when it's read if a call can
// change it, as in text[pos:skip()]. Such a variable has to stay one.
//
// Unlike mayChange, these rules decide what's bundled at all. So they doubt only the types and the
// members that another build could really declare differently.

import (
	"go/ast"
	"go/parser"
	"go/token"
	"go/types"
)

// noteAddress marks the variable that a node takes an address in.
func (u *Usage) noteAddress(node ast.Node) {
	var holder *types.Var
	switch node := node.(type) {
	case *ast.UnaryExpr:
		if node.Op == token.AND {
			holder, _ = u.holderOf(node.X)
		}
	case *ast.SliceExpr:
		holder, _ = u.holderOfElements(node.X)
	case *ast.SelectorExpr:
		if selection := u.code.Info.Selections[node]; selection != nil && selection.Kind() == types.MethodVal {
			receiver := selection.Obj().(*types.Func).Signature().Recv()
			if found, isUnsure := u.holderOf(node); isUnsure || isPointer(receiver.Type()) {
				holder = found
			}
		}
	}
	if holder != nil {
		u.needVariable(holder, Addressed)
	}
}

// noteClosures marks the variables that the closures in a declaration assign to, or to a part of.
func (u *Usage) noteClosures(declaration ast.Decl) {
	ast.Inspect(declaration, func(node ast.Node) bool {
		if _, isClosure := node.(*ast.FuncLit); !isClosure {
			return true
		}
		for inner := range ast.Preorder(node) {
			for _, target := range assignedPlaces(inner) {
				if holder, _ := u.holderOf(target); holder != nil {
					u.needVariable(holder, Captured)
				}
			}
		}
		return false
	})
}

// holderOf returns the local variable that a place is part of, or nil if it's behind a pointer in
// every build. isUnsure says that the place may have another type in another build.
func (u *Usage) holderOf(place ast.Expr) (holder *types.Var, isUnsure bool) {
	switch place := ast.Unparen(place).(type) {
	case *ast.Ident:
		holder = u.code.Local(place)
	case *ast.IndexExpr:
		holder, isUnsure = u.holderOfElements(place.X)
	case *ast.SelectorExpr:
		holder, isUnsure = u.holderOfMember(place)
	}
	if holder == nil {
		return nil, false
	}
	return holder, isUnsure || u.mayDiffer(u.code.Info.TypeOf(place), place.Pos())
}

func (u *Usage) holderOfElements(container ast.Expr) (holder *types.Var, isUnsure bool) {
	if holder, isUnsure = u.holderOf(container); holder == nil || isUnsure {
		return holder, isUnsure
	}
	if _, isArray := u.code.Info.TypeOf(container).Underlying().(*types.Array); !isArray {
		return nil, false
	}
	return holder, false
}

// holderOfMember follows a field or a method through the fields that it's promoted from.
func (u *Usage) holderOfMember(selector *ast.SelectorExpr) (holder *types.Var, isUnsure bool) {
	if holder, isUnsure = u.holderOf(selector.X); holder == nil || isUnsure {
		return holder, isUnsure
	}
	selection := u.code.Info.Selections[selector]
	owner, path := selection.Recv(), selection.Index()
	if isPointer(owner) || types.IsInterface(owner) {
		return nil, false
	}
	// Another build may hide the member, replace it, or leave it out and so reach a promoted one.
	isLeftOut := selection.Kind() == types.MethodVal && u.mayBeLeftOut(selection.Obj(), selector.Pos())
	if (len(path) > 1 || isLeftOut) && u.outside().pointerMethods[selector.Sel.Name] || isLeftOut && embeds(owner) {
		return holder, true
	}
	for _, index := range path[:len(path)-1] {
		owner = owner.Underlying().(*types.Struct).Field(index).Type()
		if u.mayDiffer(owner, selector.Pos()) {
			return holder, true
		}
		if isPointer(owner) {
			return nil, false
		}
	}
	return holder, false
}

func embeds(t types.Type) bool {
	if record, isStruct := t.Underlying().(*types.Struct); isStruct {
		for i := range record.NumFields() {
			if record.Field(i).Embedded() {
				return true
			}
		}
	}
	return false
}

// mayDiffer reports whether another build of the code at use may declare t differently. It says
// nothing of t's elements and fields.
func (u *Usage) mayDiffer(t types.Type, use token.Pos) bool {
	name := nameOf(t)
	if name == nil {
		return false
	}
	return u.mayBeLeftOut(name, use) && u.outside().types[name.Name()] || u.mayDiffer(u.writtenTypes[name], use)
}

// mayBeLeftOut reports whether some platform or tag builds the code at use without the declaration.
func (u *Usage) mayBeLeftOut(declared types.Object, use token.Pos) bool {
	p := u.code
	return p.hasOtherBuilds && declared.Pkg() == p.Types && !p.fileAt(declared.Pos()).isBuiltWith(p.fileAt(use))
}

// writtenTypes finds the B of each `type A B` or `type A = B` outside a function.
func (p *Package) writtenTypes() map[types.Object]types.Type {
	written := map[types.Object]types.Type{}
	for _, file := range p.Files {
		for _, spec := range typeSpecs(file.Syntax) {
			written[p.Info.Defs[spec.Name]] = p.Info.TypeOf(spec.Type)
		}
	}
	return written
}

// declaredNames holds what the package's files for other builds declare.
type declaredNames struct{ types, pointerMethods map[string]bool }

func (p *Package) declaredOutside() declaredNames {
	found := declaredNames{map[string]bool{}, map[string]bool{}}
	for _, source := range p.Outside {
		if !isGo(source) {
			continue
		}
		// A file that doesn't parse is in no build that works, so any part of it will do.
		syntax, _ := parser.ParseFile(token.NewFileSet(), "", source.Text, parser.SkipObjectResolution)
		if syntax.Name.Name != p.Types.Name() {
			continue
		}
		for _, spec := range typeSpecs(syntax) {
			found.types[spec.Name.Name] = true
		}
		for _, declaration := range syntax.Decls {
			if method, isFunction := declaration.(*ast.FuncDecl); isFunction && method.Recv.NumFields() == 1 {
				if _, isStar := ast.Unparen(method.Recv.List[0].Type).(*ast.StarExpr); isStar {
					found.pointerMethods[method.Name.Name] = true
				}
			}
		}
	}
	return found
}

func typeSpecs(file *ast.File) (specs []*ast.TypeSpec) {
	for _, declaration := range file.Decls {
		if general, isGeneral := declaration.(*ast.GenDecl); isGeneral && general.Tok == token.TYPE {
			for _, spec := range general.Specs {
				specs = append(specs, spec.(*ast.TypeSpec))
			}
		}
	}
	return specs
}

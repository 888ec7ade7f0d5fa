package gocode

// A program can tell a variable from a field by its address, or by when it's read if a call can
// change it, as in text[pos:skip()]. Such a variable has to stay one.
//
// Unlike mayChange, these rules decide what's bundled at all. So they doubt only the types and the
// members that another build could really declare differently.

import (
	"go/ast"
	"go/token"
	"go/types"
)

// noteAddress marks the variable that a node takes an address in.
func (u *Usage) noteAddress(node ast.Node) {
	var holder *types.Var
	switch node := node.(type) {
	case *ast.UnaryExpr:
		if node.Op == token.AND {
			holder, _ = u.holderOf(node.X)
		}
	case *ast.SliceExpr:
		holder, _ = u.holderOfElements(node.X)
	case *ast.SelectorExpr:
		if selection := u.code.Info.Selections[node]; selection != nil && selection.Kind() == types.MethodVal {
			receiver := selection.Obj().(*types.Func).Signature().Recv()
			if found, isUnsure := u.holderOf(node); isUnsure || isPointer(receiver.Type()) {
				holder = found
			}
		}
	}
	if holder != nil {
		u.needVariable(holder, Addressed)
	}
}

// noteClosures marks the variables that the closures in a declaration assign to, or to a part of.
func (u *Usage) noteClosures(declaration ast.Decl) {
	ast.Inspect(declaration, func(node ast.Node) bool {
		if _, isClosure := node.(*ast.FuncLit); !isClosure {
			return true
		}
		for inner := range ast.Preorder(node) {
			for _, target := range assignedPlaces(inner) {
				if holder, _ := u.holderOf(target); holder != nil {
					u.needVariable(holder, Captured)
				}
			}
		}
		return false
	})
}

// holderOf returns the local variable that a place is part of, or nil if it's behind a pointer in
// every build. isUnsure says that the place may have another type in another build.
func (u *Usage) holderOf(place ast.Expr) (holder *types.Var, isUnsure bool) {
	switch place := ast.Unparen(place).(type) {
	case *ast.Ident:
		holder = u.code.Local(place)
	case *ast.IndexExpr:
		holder, isUnsure = u.holderOfElements(place.X)
	case *ast.SelectorExpr:
		holder, isUnsure = u.holderOfMember(place)
	}
	if holder == nil {
		return nil, false
	}
	return holder, isUnsure || u.platforms.mayRedeclare(u.code.Info.TypeOf(place), place.Pos())
}

func (u *Usage) holderOfElements(container ast.Expr) (holder *types.Var, isUnsure bool) {
	if holder, isUnsure = u.holderOf(container); holder == nil || isUnsure {
		return holder, isUnsure
	}
	if _, isArray := u.code.Info.TypeOf(container).Underlying().(*types.Array); !isArray {
		return nil, false
	}
	return holder, false
}

// holderOfMember follows a field or a method through the fields that it's promoted from.
func (u *Usage) holderOfMember(selector *ast.SelectorExpr) (holder *types.Var, isUnsure bool) {
	if holder, isUnsure = u.holderOf(selector.X); holder == nil || isUnsure {
		return holder, isUnsure
	}
	selection := u.code.Info.Selections[selector]
	owner, path := selection.Recv(), selection.Index()
	if isPointer(owner) || types.IsInterface(owner) {
		return nil, false
	}
	if u.platforms.mayReplaceMember(selector) {
		return holder, true
	}
	for _, index := range path[:len(path)-1] {
		owner = owner.Underlying().(*types.Struct).Field(index).Type()
		if u.platforms.mayRedeclare(owner, selector.Pos()) {
			return holder, true
		}
		if isPointer(owner) {
			return nil, false
		}
	}
	return holder, false
}

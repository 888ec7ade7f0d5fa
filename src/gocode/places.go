package gocode

// A place is something that can be assigned to or pointed at, such as v.row[1]. A variable holds it
// unless it's behind a pointer, or in a slice or a map.

import (
	"go/ast"
	"go/token"
	"go/types"
)

// holders finds the local variable that holds a place. Its two settings say how readily it counts a
// place that's behind a pointer in this build.
type holders struct {
	code      *Package
	platforms *otherPlatforms
	// doubtsEveryType takes any type to be another on some platform, if there are any, and not just
	// one that they may redeclare. All that's reached through a doubted type counts as held, and any
	// of its methods as a pointer method.
	doubtsEveryType bool
	// ignoresEmbedding counts a promoted member as held, even if it's behind an embedded pointer.
	ignoresEmbedding bool
}

// looseHolders is for telling whether a variable changes. A false alarm mostly just has a call build
// its own struct, so if there's any other platform, it doubts every type.
func looseHolders(code *Package, platforms *otherPlatforms) holders {
	return holders{code: code, platforms: platforms, doubtsEveryType: true, ignoresEmbedding: true}
}

// tightHolders is for finding obstacles. A false alarm keeps a parameter out of every struct, so it
// doubts only the types that another platform could really declare differently.
func tightHolders(code *Package, platforms *otherPlatforms) holders {
	return holders{code: code, platforms: platforms}
}

// assignedBy returns the variables that a node assigns to, or to a part of.
func (h holders) assignedBy(node ast.Node) (variables []*types.Var) {
	for _, target := range assignedPlaces(node) {
		if holder, _ := h.ofPlace(target); holder != nil {
			variables = append(variables, holder)
		}
	}
	return variables
}

// assignedPlaces may include nil, for a variable that a range leaves out.
func assignedPlaces(node ast.Node) []ast.Expr {
	switch node := node.(type) {
	case *ast.AssignStmt:
		return node.Lhs
	case *ast.IncDecStmt:
		return []ast.Expr{node.X}
	case *ast.RangeStmt:
		return []ast.Expr{node.Key, node.Value}
	}
	return nil
}

// addressedBy returns the variable that a node takes an address in, by &, by slicing an array or by
// using a pointer method, or else nil.
func (h holders) addressedBy(node ast.Node) (holder *types.Var) {
	switch node := node.(type) {
	case *ast.UnaryExpr:
		if node.Op == token.AND {
			holder, _ = h.ofPlace(node.X)
		}
	case *ast.SliceExpr:
		holder, _ = h.ofElements(node.X)
	case *ast.SelectorExpr:
		if selection := h.code.Info.Selections[node]; selection != nil && selection.Kind() == types.MethodVal {
			receiver := selection.Obj().(*types.Func).Signature().Recv()
			if found, isUnsure := h.ofPlace(node); isUnsure || isPointer(receiver.Type()) {
				holder = found
			}
		}
	}
	return holder
}

// ofPlace returns nil if no variable holds the place. isUnsure says that it has doubts about a type
// or a member on the way there.
func (h holders) ofPlace(place ast.Expr) (holder *types.Var, isUnsure bool) {
	switch place := ast.Unparen(place).(type) {
	case *ast.Ident:
		holder = h.code.Local(place)
	case *ast.IndexExpr:
		holder, isUnsure = h.ofElements(place.X)
	case *ast.SelectorExpr:
		holder, isUnsure = h.ofMember(place)
	}
	if holder == nil {
		return nil, false
	}
	return holder, isUnsure || h.doubtsTypeOf(place)
}

func (h holders) doubtsTypeOf(place ast.Expr) bool {
	return h.platforms.exist &&
		(h.doubtsEveryType || h.platforms.mayRedeclare(h.code.Info.TypeOf(place), place.Pos()))
}

func (h holders) ofElements(container ast.Expr) (holder *types.Var, isUnsure bool) {
	if holder, isUnsure = h.ofPlace(container); holder == nil || isUnsure {
		return holder, isUnsure
	}
	switch h.code.Info.TypeOf(container).Underlying().(type) {
	case *types.Array, *types.Interface: // An interface here is a type parameter, which may be an array.
		return holder, false
	}
	return nil, false
}

// ofMember follows a field or a method through the fields that it's promoted from.
func (h holders) ofMember(selector *ast.SelectorExpr) (holder *types.Var, isUnsure bool) {
	if holder, isUnsure = h.ofPlace(selector.X); holder == nil || isUnsure {
		return holder, isUnsure
	}
	selection := h.code.Info.Selections[selector]
	owner, path := selection.Recv(), selection.Index()
	switch {
	case isPointer(owner) || types.IsInterface(owner):
		return nil, false
	case h.platforms.mayReplaceMember(selector):
		return holder, true
	case h.ignoresEmbedding:
		return holder, false
	}
	for _, index := range path[:len(path)-1] {
		owner = owner.Underlying().(*types.Struct).Field(index).Type()
		if h.platforms.mayRedeclare(owner, selector.Pos()) {
			return holder, true
		}
		if isPointer(owner) {
			return nil, false
		}
	}
	return holder, false
}

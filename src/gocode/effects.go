package gocode

import (
	"go/ast"
	"go/token"
	"go/types"
)

// Effect says how much it matters when an expression is evaluated. Later ones matter more.
type Effect int

const (
	Inert Effect = iota // it has the same value whenever it's evaluated
	Reads               // it reads something that can change, or it may panic
	Acts                // it calls a function or receives from a channel
)

func (u *Usage) effect(expression ast.Expr) Effect {
	effect := Inert
	ast.Inspect(expression, func(node ast.Node) bool {
		part, isExpression := node.(ast.Expr)
		if !isExpression {
			return false
		}
		_, isClosure := part.(*ast.FuncLit)
		if known := u.code.Info.Types[part]; isClosure || known.IsType() || known.Value != nil {
			return false
		}
		effect = max(effect, u.ownEffect(part))
		return true
	})
	return effect
}

// ownEffect leaves out the effects of an expression's operands.
func (u *Usage) ownEffect(expression ast.Expr) Effect {
	info := u.code.Info
	switch expression := expression.(type) {
	case *ast.Ident:
		variable, isVariable := info.Uses[expression].(*types.Var)
		if !isVariable || variable.IsField() || u.code.Local(expression) != nil && !u.mayChange[variable] {
			return Inert
		}
	case *ast.SelectorExpr:
		selection := info.Selections[expression]
		if selection == nil || selection.Kind() == types.FieldVal && !selection.Indirect() {
			return Inert
		}
	case *ast.CallExpr:
		if !info.Types[expression.Fun].IsType() && !u.isHarmlessBuiltin(expression.Fun) {
			return Acts
		}
	case *ast.UnaryExpr:
		if expression.Op == token.ARROW {
			return Acts
		}
		return Inert
	case *ast.BinaryExpr:
		if expression.Op == token.ADD || expression.Op == token.SUB || expression.Op == token.MUL {
			return Inert
		}
	case *ast.ParenExpr, *ast.CompositeLit, *ast.KeyValueExpr:
		return Inert
	}
	return Reads
}

func (u *Usage) isHarmlessBuiltin(function ast.Expr) bool {
	if builtin, isBuiltin := u.code.Info.Uses[finalName(function)].(*types.Builtin); isBuiltin {
		switch builtin.Name() {
		case "len", "cap", "min", "max", "make", "new":
			return true
		}
	}
	return false
}

// noteChanges marks the variables that a node assigns to, or lets other code assign to.
func (u *Usage) noteChanges(node ast.Node) {
	for _, target := range assignedPlaces(node) {
		u.markChanged(target)
	}
	info := u.code.Info
	switch node := node.(type) {
	case *ast.RangeStmt:
		for _, target := range assignedPlaces(node) {
			// Before Go 1.22, all of a loop's iterations share the variables that it declares.
			if name, isName := target.(*ast.Ident); isName {
				u.markDeclaredChanged(name)
			}
		}
	case *ast.FuncType:
		if node.Results != nil {
			for _, result := range node.Results.List {
				for _, name := range result.Names {
					u.markDeclaredChanged(name)
				}
			}
		}
	case *ast.UnaryExpr:
		if node.Op == token.AND {
			u.markChanged(node.X)
		}
	case *ast.SliceExpr:
		if u.mayBeArray(info.TypeOf(node.X)) {
			u.markChanged(node.X)
		}
	case *ast.SelectorExpr:
		selection := info.Selections[node]
		if selection != nil && selection.Kind() == types.MethodVal && !u.isAlwaysPointer(selection.Recv()) &&
			u.mayBePointer(selection.Obj().(*types.Func).Signature().Recv().Type()) {
			u.markChanged(node.X)
		}
	}
}

// assignedPlaces may include nil, for a variable that a range leaves out.
func assignedPlaces(node ast.Node) []ast.Expr {
	switch node := node.(type) {
	case *ast.AssignStmt:
		return node.Lhs
	case *ast.IncDecStmt:
		return []ast.Expr{node.X}
	case *ast.RangeStmt:
		return []ast.Expr{node.Key, node.Value}
	}
	return nil
}

// markChanged marks the variable that holds a place, unless the place is behind a pointer.
func (u *Usage) markChanged(place ast.Expr) {
	switch place := ast.Unparen(place).(type) {
	case *ast.Ident:
		if local := u.code.Local(place); local != nil {
			u.mayChange[local] = true
		}
	case *ast.SelectorExpr:
		if selection := u.code.Info.Selections[place]; selection != nil && !u.isAlwaysPointer(selection.Recv()) {
			u.markChanged(place.X)
		}
	case *ast.IndexExpr:
		if u.mayBeArray(u.code.Info.TypeOf(place.X)) {
			u.markChanged(place.X)
		}
	}
}

func (u *Usage) markDeclaredChanged(name *ast.Ident) {
	if variable, isVariable := u.code.Info.Defs[name].(*types.Var); isVariable {
		u.mayChange[variable] = true
	}
}

func isPointer(t types.Type) bool {
	_, is := t.Underlying().(*types.Pointer)
	return is
}

// In a package with other builds, these three don't trust the type that this build has.

func (u *Usage) isAlwaysPointer(t types.Type) bool { return isPointer(t) && !u.platforms.exist }

func (u *Usage) mayBePointer(t types.Type) bool { return isPointer(t) || u.platforms.exist }

// A type parameter's underlying type is an interface.
func (u *Usage) mayBeArray(t types.Type) bool {
	_, isArray := t.Underlying().(*types.Array)
	return isArray || types.IsInterface(t) || u.platforms.exist
}

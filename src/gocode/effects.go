package gocode

import (
	"go/ast"
	"go/token"
	"go/types"
)

// Effect says how much it matters when an expression is evaluated. Later ones matter more.
type Effect int

const (
	Inert Effect = iota // it has the same value whenever it's evaluated
	Reads               // it reads something that can change, or it may panic
	Acts                // it calls a function or receives from a channel
)

func (u *Usage) effect(expression ast.Expr) Effect {
	effect := Inert
	ast.Inspect(expression, func(node ast.Node) bool {
		part, isExpression := node.(ast.Expr)
		if !isExpression {
			return false
		}
		_, isClosure := part.(*ast.FuncLit)
		if known := u.code.Info.Types[part]; isClosure || known.IsType() || known.Value != nil {
			return false
		}
		effect = max(effect, u.ownEffect(part))
		return true
	})
	return effect
}

// ownEffect leaves out the effects of an expression's operands.
func (u *Usage) ownEffect(expression ast.Expr) Effect {
	info := u.code.Info
	switch expression := expression.(type) {
	case *ast.Ident:
		variable, isVariable := info.Uses[expression].(*types.Var)
		if !isVariable || variable.IsField() || u.code.Local(expression) != nil && !u.mayChange[variable] {
			return Inert
		}
	case *ast.SelectorExpr:
		selection := info.Selections[expression]
		if selection == nil || selection.Kind() == types.FieldVal && !selection.Indirect() {
			return Inert
		}
	case *ast.CallExpr:
		if !info.Types[expression.Fun].IsType() && !u.isHarmlessBuiltin(expression.Fun) {
			return Acts
		}
	case *ast.UnaryExpr:
		if expression.Op == token.ARROW {
			return Acts
		}
		return Inert
	case *ast.BinaryExpr:
		if expression.Op == token.ADD || expression.Op == token.SUB || expression.Op == token.MUL {
			return Inert
		}
	case *ast.ParenExpr, *ast.CompositeLit, *ast.KeyValueExpr:
		return Inert
	}
	return Reads
}

func (u *Usage) isHarmlessBuiltin(function ast.Expr) bool {
	if builtin, isBuiltin := u.code.Info.Uses[finalName(function)].(*types.Builtin); isBuiltin {
		switch builtin.Name() {
		case "len", "cap", "min", "max", "make", "new":
			return true
		}
	}
	return false
}

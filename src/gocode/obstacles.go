package gocode

// A parameter may have several obstacles, but only one is reported. One in its declaration wins, in
// the order that obstacleOf tries them. Those in how it's used go by precedenceOfUses.

import (
	"go/ast"
	"go/token"
	"go/types"
)

// Obstacle is a reason why a parameter can't become a field. The names are those in golang.stet.
type Obstacle string

const (
	NoObstacle     Obstacle = ""
	Nameless       Obstacle = "nameless"
	Variadic       Obstacle = "variadic"
	Redeclared     Obstacle = "redeclared"
	GivenGeneric   Obstacle = "given_generic"
	Generic        Obstacle = "generic"
	ComputedLength Obstacle = "computed_length"
	Context        Obstacle = "context"
	Addressed      Obstacle = "addressed"
	Captured       Obstacle = "captured"
)

// obstacleOf says what keeps a field of a package-level struct from replacing the parameter.
func (u *Usage) obstacleOf(parameter Parameter) Obstacle {
	_, isVariadic := parameter.Type.(*ast.Ellipsis)
	switch name := parameter.Name.Name; {
	case name == "" || name == "_":
		return Nameless
	case isVariadic:
		return Variadic
	case hasTypeParameter(parameter.Object.Type()):
		return Generic
	case u.platforms.mayChangeLength(parameter.Type):
		return ComputedLength
	case types.Unalias(parameter.Object.Type()).String() == "context.Context":
		return Context // The context package asks that a Context never be put in a struct.
	}
	return u.obstacleByUse[parameter.Object]
}

// The higher wins. Of two that are level, it's the one that comes later in the package.
var precedenceOfUses = map[Obstacle]int{
	// With a field, these wouldn't compile.
	Redeclared:   3,
	GivenGeneric: 3,
	// These would, but a program can tell a variable from a field by its address, or by when it's
	// read if a call can change it, as in text[pos:skip()].
	Addressed: 2,
	Captured:  1,
}

func (u *Usage) addObstacle(variable *types.Var, obstacle Obstacle) {
	if precedenceOfUses[obstacle] >= precedenceOfUses[u.obstacleByUse[variable]] {
		u.obstacleByUse[variable] = obstacle
	}
}

// noteObstacles finds the obstacles that one node shows by itself.
func (u *Usage) noteObstacles(node ast.Node, tight holders) {
	if variable := tight.addressedBy(node); variable != nil {
		u.addObstacle(variable, Addressed)
	}
	switch node := node.(type) {
	case *ast.AssignStmt:
		// `date, err := parse()` may reuse date, but a field can't be on the left of :=.
		if node.Tok != token.DEFINE {
			return
		}
		for _, target := range node.Lhs {
			if local := u.code.Local(target); local != nil {
				u.addObstacle(local, Redeclared)
			}
		}
	case *ast.CallExpr:
		// Go infers a generic function's type arguments from a parameter, but not from a field.
		for i, argument := range node.Args {
			if _, isGeneric := u.code.Info.Instances[finalName(argument)]; !isGeneric {
				continue
			}
			callee := u.code.declaredFunction(u.code.calledName(node))
			if callee != nil && i < callee.Signature().Params().Len() {
				u.addObstacle(callee.Signature().Params().At(i), GivenGeneric)
			}
		}
	}
}

// noteClosures finds the variables that the closures in a declaration assign to, or to a part of.
func (u *Usage) noteClosures(declaration ast.Decl, tight holders) {
	ast.Inspect(declaration, func(node ast.Node) bool {
		if _, isClosure := node.(*ast.FuncLit); !isClosure {
			return true
		}
		for inner := range ast.Preorder(node) {
			for _, variable := range tight.assignedBy(inner) {
				u.addObstacle(variable, Captured)
			}
		}
		return false
	})
}

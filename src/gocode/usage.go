package gocode

import (
	"go/ast"
	"go/token"
	"go/types"
)

// Function is a declared function or method.
type Function struct {
	File     int
	Syntax   *ast.FuncDecl
	Object   *types.Func
	preamble []*ast.CommentGroup
}

// Parameter is one parameter of a Function. An unnamed one has an empty Name, just before its Type.
type Parameter struct {
	Object *types.Var
	Name   *ast.Ident
	Type   ast.Expr
}

// Call is a direct call of a Function.
type Call struct {
	File   int
	Syntax *ast.CallExpr
	Caller *types.Func // nil in the initializer of a package's variable
	Callee *types.Func
}

// Usage says how the package uses its own functions and their variables.
type Usage struct {
	Functions []*Function
	Calls     []Call
	Uses      map[*types.Var][]*ast.Ident
	// ReadableAt holds the first place where a new statement could read each variable that has one.
	ReadableAt map[*types.Var]token.Pos
	code       *Package
	platforms  *otherPlatforms
	// mayChange holds the local variables that may get another value after their first.
	mayChange map[*types.Var]bool
	// obstacleByUse holds the variables that are used in a way that a field couldn't be.
	obstacleByUse map[*types.Var]Obstacle
}

func (p *Package) findUsage(platforms *otherPlatforms) *Usage {
	u := &Usage{
		code:          p,
		platforms:     platforms,
		Uses:          map[*types.Var][]*ast.Ident{},
		mayChange:     map[*types.Var]bool{},
		ReadableAt:    map[*types.Var]token.Pos{},
		obstacleByUse: map[*types.Var]Obstacle{},
	}
	loose, tight := looseHolders(p, platforms), tightHolders(p, platforms)
	for index, file := range p.Files {
		for i, declaration := range file.Syntax.Decls {
			var caller *types.Func
			if syntax, isFunction := declaration.(*ast.FuncDecl); isFunction {
				caller = p.Info.Defs[syntax.Name].(*types.Func)
				u.Functions = append(u.Functions, &Function{index, syntax, caller, file.preamble(i)})
			}
			ast.Inspect(declaration, func(node ast.Node) bool {
				u.noteUses(node, index, caller)
				u.noteChanges(node, loose)
				u.noteDeclarations(node)
				u.noteObstacles(node, tight)
				return true
			})
			u.noteClosures(declaration, tight)
		}
	}
	return u
}

func (u *Usage) noteUses(node ast.Node, file int, caller *types.Func) {
	switch node := node.(type) {
	case *ast.Ident:
		if local := u.code.Local(node); local != nil {
			u.Uses[local] = append(u.Uses[local], node)
		}
	case *ast.CallExpr:
		if callee := u.code.declaredFunction(u.code.calledName(node)); callee != nil {
			u.Calls = append(u.Calls, Call{file, node, caller, callee})
		}
	}
}

// Local returns the local variable that an expression names, or nil.
func (p *Package) Local(expression ast.Expr) *types.Var {
	name, _ := expression.(*ast.Ident)
	variable, _ := p.Info.Uses[name].(*types.Var)
	if variable == nil || variable.IsField() || variable.Pkg() != p.Types ||
		variable.Parent() == p.Types.Scope() {
		return nil
	}
	return variable
}

// declaredFunction returns the Function's object that a name refers to, or nil.
func (p *Package) declaredFunction(name *ast.Ident) *types.Func {
	function, _ := p.Info.Uses[name].(*types.Func)
	if function == nil || function.Pkg() != p.Types {
		return nil
	}
	if receiver := function.Signature().Recv(); receiver != nil && types.IsInterface(receiver.Type()) {
		return nil
	}
	return function.Origin()
}

// calledName returns the name that a call calls, or nil. A method expression, as in
// `Studio.book(studio)`, is a function value with a signature of its own, so it has none.
func (p *Package) calledName(call *ast.CallExpr) *ast.Ident {
	selector, _ := ast.Unparen(call.Fun).(*ast.SelectorExpr)
	if selection := p.Info.Selections[selector]; selection != nil && selection.Kind() == types.MethodExpr {
		return nil
	}
	return finalName(call.Fun)
}

// finalName returns the f of `f`, `x.f` or `f[T]`, or nil.
func finalName(expression ast.Expr) *ast.Ident {
	switch expression := ast.Unparen(expression).(type) {
	case *ast.Ident:
		return expression
	case *ast.SelectorExpr:
		return expression.Sel
	case *ast.IndexExpr:
		return finalName(expression.X)
	case *ast.IndexListExpr:
		return finalName(expression.X)
	}
	return nil
}

// Name includes a method's type, as in Studio.book.
func (f *Function) Name() string {
	if f.Syntax.Recv == nil {
		return f.Object.Name()
	}
	return f.receiverType().Obj().Name() + "." + f.Object.Name()
}

// Start is where the declaration begins, counting its doc comment and its directives.
func (f *Function) Start() token.Pos {
	if len(f.preamble) > 0 {
		return f.preamble[0].Pos()
	}
	return f.Syntax.Pos()
}

func (f *Function) receiverType() *types.Named {
	return pointee(f.Object.Signature().Recv().Type()).(*types.Named).Origin()
}

func (f *Function) Parameters() (parameters []Parameter) {
	objects := f.Object.Signature().Params()
	for _, field := range f.Syntax.Type.Params.List {
		names := field.Names
		if len(names) == 0 {
			names = []*ast.Ident{{NamePos: field.Type.Pos()}}
		}
		for _, name := range names {
			parameters = append(parameters, Parameter{objects.At(len(parameters)), name, field.Type})
		}
	}
	return parameters
}

package gocode

import (
	"go/ast"
	"go/token"
	"go/types"
)

// boxing finds the types whose values may end up in an interface. Only its own tests can import a
// program, so that's the only way for a library to reach one of its methods.
type boxing struct {
	code  *Package
	boxed map[*types.Named]bool
}

func (p *Package) boxedTypes() map[*types.Named]bool {
	b := boxing{p, map[*types.Named]bool{}}
	for _, file := range p.Files {
		b.search(file.Syntax, nil)
	}
	for _, instance := range p.Info.Instances {
		for i := range instance.TypeArgs.Len() {
			b.box(instance.TypeArgs.At(i))
		}
	}
	return b.boxed
}

// box marks a type, and all that reflection can reach from it.
func (b boxing) box(t types.Type) {
	walkType(t, func(part types.Type) {
		named, isNamed := part.(*types.Named)
		if !isNamed || named.Obj().Pkg() != b.code.Types || b.boxed[named.Origin()] {
			return
		}
		named = named.Origin()
		b.boxed[named] = true
		b.box(named.Underlying())
		for i := range named.NumMethods() {
			if method := named.Method(i); method.Exported() {
				b.box(method.Signature())
			}
		}
	})
}

// search looks at each place where Go converts a value to the type that it's assigned to.
// results are those of the function that root is in.
func (b boxing) search(root ast.Node, results *types.Tuple) {
	typeOf := b.code.Info.TypeOf
	ast.Inspect(root, func(node ast.Node) bool {
		switch node := node.(type) {
		case *ast.FuncDecl:
			if node.Body != nil {
				b.search(node.Body, b.code.Info.Defs[node.Name].(*types.Func).Signature().Results())
			}
			return false
		case *ast.FuncLit:
			b.search(node.Body, typeOf(node).(*types.Signature).Results())
			return false
		case *ast.ReturnStmt:
			b.assign(node.Results, func(i int) types.Type { return results.At(i).Type() })
		case *ast.AssignStmt:
			b.assign(node.Rhs, func(i int) types.Type { return typeOf(node.Lhs[i]) })
		case *ast.ValueSpec:
			b.assign(node.Values, func(i int) types.Type { return typeOf(node.Names[i]) })
		case *ast.CallExpr:
			b.assign(node.Args, func(i int) types.Type { return b.parameterType(node, i) })
		case *ast.SendStmt:
			b.assignOne(node.Value, elementType(typeOf(node.Chan)))
		case *ast.IndexExpr:
			b.assignOne(node.Index, keyType(typeOf(node.X)))
		case *ast.CompositeLit:
			b.fill(node)
		case *ast.RangeStmt:
			if node.Tok == token.ASSIGN {
				b.box(typeOf(node.X))
			}
		}
		return true
	})
}

// assign boxes each value whose target is an interface. One expression may give several values.
func (b boxing) assign(values []ast.Expr, target func(int) types.Type) {
	for i, value := range values {
		several, isSeveral := b.code.Info.TypeOf(value).(*types.Tuple)
		if !isSeveral {
			b.assignOne(value, target(i))
			continue
		}
		for j := range several.Len() {
			if isBox(target(j)) {
				b.box(several.At(j).Type())
			}
		}
	}
}

func (b boxing) assignOne(value ast.Expr, target types.Type) {
	if isBox(target) {
		b.box(b.code.Info.TypeOf(value))
	}
}

func (b boxing) fill(literal *ast.CompositeLit) {
	container := b.code.Info.TypeOf(literal)
	if pointer, isElided := container.Underlying().(*types.Pointer); isElided {
		container = pointer.Elem()
	}
	record, isStruct := container.Underlying().(*types.Struct)
	for i, element := range literal.Elts {
		pair, isPair := element.(*ast.KeyValueExpr)
		switch {
		case isStruct && isPair:
			b.assignOne(pair.Value, b.code.Info.TypeOf(pair.Key))
		case isStruct:
			b.assignOne(element, record.Field(i).Type())
		case isPair:
			b.assignOne(pair.Key, keyType(container))
			b.assignOne(pair.Value, elementType(container))
		default:
			b.assignOne(element, elementType(container))
		}
	}
}

func (b boxing) parameterType(call *ast.CallExpr, i int) types.Type {
	called := b.code.Info.Types[call.Fun]
	signature, isSignature := called.Type.Underlying().(*types.Signature)
	if called.IsType() || !isSignature {
		return called.Type
	}
	if last := signature.Params().Len() - 1; signature.Variadic() && i >= last {
		return elementType(signature.Params().At(last).Type())
	}
	return signature.Params().At(i).Type()
}

// A type parameter counts as an interface, and stands for its own elements and keys below.
// The blank identifier has no type.
func isBox(target types.Type) bool { return target != nil && types.IsInterface(target) }

func elementType(container types.Type) types.Type {
	if known, hasElements := container.Underlying().(interface{ Elem() types.Type }); hasElements {
		return known.Elem()
	}
	return container
}

func keyType(container types.Type) types.Type {
	if known, isMap := container.Underlying().(*types.Map); isMap {
		return known.Key()
	}
	return container
}

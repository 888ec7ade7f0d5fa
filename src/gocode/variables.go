package gocode

// One struct can serve several calls if its variables never change, and there's a place to build it.

import (
	"go/ast"
	"go/token"
	"go/types"
)

// noteChanges marks the variables that a node assigns to, or lets other code assign to.
func (u *Usage) noteChanges(node ast.Node, loose holders) {
	for _, variable := range loose.assignedBy(node) {
		u.mayChange[variable] = true
	}
	if variable := loose.addressedBy(node); variable != nil {
		u.mayChange[variable] = true
	}
	switch node := node.(type) {
	case *ast.RangeStmt:
		for _, target := range assignedPlaces(node) {
			// Before Go 1.22, all of a loop's iterations share the variables that it declares.
			if name, isName := target.(*ast.Ident); isName {
				u.markDeclaredChanged(name)
			}
		}
	case *ast.FuncType:
		if node.Results != nil {
			for _, result := range node.Results.List {
				for _, name := range result.Names {
					u.markDeclaredChanged(name)
				}
			}
		}
	}
}

func (u *Usage) markDeclaredChanged(name *ast.Ident) {
	if variable, isVariable := u.code.Info.Defs[name].(*types.Var); isVariable {
		u.mayChange[variable] = true
	}
}

// noteDeclarations records where the variables that a function or a block declares can be read.
func (u *Usage) noteDeclarations(node ast.Node) {
	switch node := node.(type) {
	case *ast.FuncDecl:
		if node.Body != nil {
			u.noteParameters(node.Recv, node.Body)
			u.noteParameters(node.Type.Params, node.Body)
		}
	case *ast.FuncLit:
		u.noteParameters(node.Type.Params, node.Body)
	case *ast.BlockStmt:
		u.noteStatements(node.List)
	case *ast.CaseClause:
		u.noteStatements(node.Body)
	case *ast.CommClause:
		u.noteStatements(node.Body)
	}
}

func (u *Usage) noteParameters(list *ast.FieldList, body *ast.BlockStmt) {
	if list == nil {
		return
	}
	for _, field := range list.List {
		for _, name := range field.Names {
			u.noteReadable(name, body.Lbrace+1)
		}
	}
}

func (u *Usage) noteStatements(statements []ast.Stmt) {
	for _, statement := range statements {
		switch statement := statement.(type) {
		case *ast.AssignStmt:
			for _, target := range statement.Lhs {
				u.noteReadable(target, statement.End())
			}
		case *ast.DeclStmt:
			for _, spec := range statement.Decl.(*ast.GenDecl).Specs {
				if values, hasValues := spec.(*ast.ValueSpec); hasValues {
					for _, name := range values.Names {
						u.noteReadable(name, statement.End())
					}
				}
			}
		}
	}
}

func (u *Usage) noteReadable(target ast.Expr, place token.Pos) {
	name, _ := target.(*ast.Ident)
	if variable, isDeclared := u.code.Info.Defs[name].(*types.Var); isDeclared {
		u.ReadableAt[variable] = place
	}
}

package gocode

import (
	"go/ast"
	"go/token"
	"go/types"
)

// noteDeclarations records where the variables that a function or a block declares can be read.
func (u *Usage) noteDeclarations(node ast.Node) {
	switch node := node.(type) {
	case *ast.FuncDecl:
		if node.Body != nil {
			u.noteParameters(node.Recv, node.Body)
			u.noteParameters(node.Type.Params, node.Body)
		}
	case *ast.FuncLit:
		u.noteParameters(node.Type.Params, node.Body)
	case *ast.BlockStmt:
		u.noteStatements(node.List)
	case *ast.CaseClause:
		u.noteStatements(node.Body)
	case *ast.CommClause:
		u.noteStatements(node.Body)
	}
}

func (u *Usage) noteParameters(list *ast.FieldList, body *ast.BlockStmt) {
	if list == nil {
		return
	}
	for _, field := range list.List {
		for _, name := range field.Names {
			u.noteReadable(name, body.Lbrace+1)
		}
	}
}

func (u *Usage) noteStatements(statements []ast.Stmt) {
	for _, statement := range statements {
		switch statement := statement.(type) {
		case *ast.AssignStmt:
			for _, target := range statement.Lhs {
				u.noteReadable(target, statement.End())
			}
		case *ast.DeclStmt:
			for _, spec := range statement.Decl.(*ast.GenDecl).Specs {
				if values, hasValues := spec.(*ast.ValueSpec); hasValues {
					for _, name := range values.Names {
						u.noteReadable(name, statement.End())
					}
				}
			}
		}
	}
}

func (u *Usage) noteReadable(target ast.Expr, place token.Pos) {
	name, _ := target.(*ast.Ident)
	if variable, isDeclared := u.code.Info.Defs[name].(*types.Var); isDeclared {
		u.readableAt[variable] = place
	}
}

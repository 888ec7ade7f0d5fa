package gocode

import (
	"go/ast"
	"go/scanner"
	"go/token"
	"slices"
)

// Names lists the identifiers in all of the folder's files, even those that aren't built here,
// and the names that imports give to the checked files.
func (p *Package) Names() (names []string) {
	for _, source := range p.sources {
		names = append(names, identifiers(source)...)
	}
	for file := range p.Types.Scope().NumChildren() {
		names = append(names, p.Types.Scope().Child(file).Names()...)
	}
	slices.Sort(names)
	return slices.Compact(names)
}

// Names lists the identifiers in the function's declaration.
func (f *Function) Names() (names []string) {
	for node := range ast.Preorder(f.Syntax) {
		if name, isName := node.(*ast.Ident); isName {
			names = append(names, name.Name)
		}
	}
	slices.Sort(names)
	return slices.Compact(names)
}

// identifiers works on assembly too, since it skips whatever isn't Go.
func identifiers(source Source) (names []string) {
	var tokens scanner.Scanner
	tokens.Init(token.NewFileSet().AddFile("", -1, len(source.Text)), []byte(source.Text), nil, 0)
	for _, kind, text := tokens.Scan(); kind != token.EOF; _, kind, text = tokens.Scan() {
		if kind == token.IDENT {
			names = append(names, text)
		}
	}
	return names
}

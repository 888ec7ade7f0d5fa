package gocode

// Directives are comments to go/types, so checking a revision says nothing about them.

import (
	"go/ast"
	"slices"
	"sort"
	"strings"
)

// directive returns the name of a comment's directive, such as "noinline", or "" if it has none.
func directive(comment string) string {
	if !strings.HasPrefix(comment, "//go:") {
		return ""
	}
	return strings.TrimPrefix(strings.Fields(comment)[0], "//go:")
}

// isAboutNext reports whether a comment is a directive for the declaration after it.
func isAboutNext(comment *ast.Comment) bool {
	name := directive(comment.Text)
	return name != "" && name != "generate" && name != "linkname"
}

// preamble returns the comments that belong to one of the file's functions. They begin with its
// doc comment, or with an earlier directive, which applies across blank lines.
func (f File) preamble(declaration int) []*ast.CommentGroup {
	function := f.Syntax.Decls[declaration].(*ast.FuncDecl)
	gapStart := f.Syntax.Name.End()
	if declaration > 0 {
		gapStart = f.Syntax.Decls[declaration-1].End()
	}
	all := f.Syntax.Comments
	first := sort.Search(len(all), func(i int) bool { return all[i].Pos() >= gapStart })
	end := sort.Search(len(all), func(i int) bool { return all[i].Pos() >= function.Pos() })
	for i := first; i < end; i++ {
		if all[i] == function.Doc || slices.ContainsFunc(all[i].List, isAboutNext) {
			return all[i:end]
		}
	}
	return nil
}

// hasDirective looks for one that may depend on the signature, such as //go:wasmexport.
func (f *Function) hasDirective() bool {
	for _, group := range f.preamble {
		for _, comment := range group.List {
			if isAboutNext(comment) && directive(comment.Text) != "noinline" {
				return true
			}
		}
	}
	return false
}

// The compiler only accepts these directives in a file that has the import.
var importForDirective = map[string]string{"embed": "embed", "linkname": "unsafe"}

func (f File) hasDirectiveThatNeeds(path string) bool {
	for _, group := range f.Syntax.Comments {
		for _, comment := range group.List {
			if importForDirective[directive(comment.Text)] == path {
				return true
			}
		}
	}
	return false
}

// linkedNames finds the names on either side of each `//go:linkname local path.target`, in any of
// the folder's files.
func (p *Package) linkedNames() map[string]bool {
	found := map[string]bool{}
	for _, source := range p.sources {
		for _, line := range strings.Split(source.Text, "\n") {
			if directive(strings.TrimSpace(line)) != "linkname" {
				continue
			}
			for _, symbol := range strings.Fields(line)[1:] {
				found[symbol[strings.LastIndexByte(symbol, '.')+1:]] = true
			}
		}
	}
	return found
}

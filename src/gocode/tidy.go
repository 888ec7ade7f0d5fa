package gocode

import (
	"fmt"
	"go/ast"
	"go/format"
	"go/token"
	"go/types"
	"slices"
	"strings"
)

// ChangedBuilds says that go/format would move a constraint that Go ignores to where it's heeded.
type ChangedBuilds struct{ File string }

func (e ChangedBuilds) Error() string { return e.File + " would be in other builds" }

// Tidy formats the revised files and drops the imports that they no longer use. It fails unless
// the package type-checks with them in place of their originals, and each is in the same builds.
func Tidy(revised, originals []Source, libraries ExportData) ([]Source, error) {
	isRevised := map[string]bool{}
	for _, source := range revised {
		isRevised[source.Name] = true
	}
	unchanged := slices.DeleteFunc(slices.Clone(originals), func(source Source) bool { return isRevised[source.Name] })

	revised, err := formatted(revised, originals)
	if err != nil {
		return nil, err
	}
	p, err := Parse(slices.Concat(revised, unchanged))
	if err != nil {
		return nil, err
	}
	unused := p.unusedImports(p.check(libraries))
	for _, file := range p.Files {
		if i := slices.Index(revised, file.Source); i >= 0 {
			revised[i].Text = p.withoutImports(file, unused)
		}
	}
	if revised, err = formatted(revised, originals); err != nil {
		return nil, err
	}
	if err := checkRevision(slices.Concat(revised, unchanged), originals, libraries); err != nil {
		return nil, err
	}
	return revised, nil
}

func formatted(sources, originals []Source) (results []Source, _ error) {
	for _, source := range sources {
		text, err := format.Source([]byte(source.Text))
		if err != nil {
			return nil, fmt.Errorf("%s:%w", source.Name, err)
		}
		original := originals[slices.IndexFunc(originals, func(it Source) bool { return it.Name == source.Name })]
		result := Source{source.Name, string(text)}
		if !inSameBuilds(original, result) {
			return nil, ChangedBuilds{source.Name}
		}
		results = append(results, withSameVersion(original, result))
	}
	return results, nil
}

// unusedImports relies on the package having had no errors before it was revised, so that an error
// in an import can only be that it's unused.
func (p *Package) unusedImports(problems []types.Error) map[*ast.ImportSpec]bool {
	unused := map[*ast.ImportSpec]bool{}
	for _, file := range p.Files {
		for _, spec := range file.Syntax.Imports {
			unused[spec] = slices.ContainsFunc(problems, func(problem types.Error) bool {
				return spec.Pos() <= problem.Pos && problem.Pos < spec.End()
			})
		}
	}
	return unused
}

// withoutImports takes a formatted file, where each import has its own line. It works from the end
// of the file, so that the offsets ahead of it stay valid.
func (p *Package) withoutImports(file File, unused map[*ast.ImportSpec]bool) string {
	text := file.Text
	deleteLines := func(node ast.Node) {
		start, end := p.Offset(node.Pos()), p.Offset(node.End())
		lineStart, lineEnd := strings.LastIndexByte(text[:start], '\n'), end+strings.IndexByte(text[end:], '\n')
		// A /* comment */ may go on over other lines, so it has to stay.
		if !strings.Contains(text[lineStart:start], "*/") && !strings.Contains(text[end:lineEnd], "/*") {
			start, end = lineStart, lineEnd
		}
		text = text[:start] + text[end:]
	}
	isKept := func(each ast.Spec) bool {
		spec := each.(*ast.ImportSpec)
		return !unused[spec] || file.hasDirectiveThatNeeds(importPath(spec)) || !p.staysImported(file, spec, unused)
	}
	for _, declaration := range slices.Backward(file.Syntax.Decls) {
		imports, isGeneral := declaration.(*ast.GenDecl)
		if !isGeneral || imports.Tok != token.IMPORT {
			continue
		}
		if !slices.ContainsFunc(imports.Specs, isKept) {
			deleteLines(imports)
			continue
		}
		for _, each := range slices.Backward(imports.Specs) {
			if spec := each.(*ast.ImportSpec); !isKept(spec) {
				deleteLines(spec)
			} else if unused[spec] {
				// A directive needs it, or nothing else would make its init functions run.
				text = text[:p.Offset(spec.Pos())] + "_ " + text[p.Offset(spec.Path.Pos()):]
			}
		}
	}
	return text
}

// staysImported reports whether the package would still import spec's path whenever file is built.
func (p *Package) staysImported(file File, spec *ast.ImportSpec, unused map[*ast.ImportSpec]bool) bool {
	for _, other := range p.Files {
		for _, candidate := range other.Syntax.Imports {
			if !unused[candidate] && importPath(candidate) == importPath(spec) && other.isBuiltWith(file) {
				return true
			}
		}
	}
	return false
}

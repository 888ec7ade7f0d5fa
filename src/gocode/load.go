// Package gocode answers questions about Go source with go/parser and go/types.
// It decides nothing about bundles: that's left to the Stet program.
package gocode

import (
	"errors"
	"go/ast"
	"go/build"
	"go/importer"
	"go/parser"
	"go/token"
	"go/types"
	"slices"
	"sort"
	"strings"
)

// Source is a file of the package's folder.
type Source struct {
	Name string
	Text string
}

// File is a parsed file that's built on this machine.
type File struct {
	Source
	Syntax *ast.File
	// BuildConditions all have to hold for the file to be built. It may have none.
	BuildConditions []string
	isGenerated     bool
}

// Package is the Go package in a folder, with its own tests.
type Package struct {
	Files []File
	// Outside holds the files that can't be checked with the rest: those for other platforms, of
	// other packages, in assembly or using cgo, and the headers that assembly may include.
	Outside   []Source
	Types     *types.Package
	Info      *types.Info
	isProgram bool     // and not a library or a plugin
	sources   []Source // all of the folder's
	fileSet   *token.FileSet
}

// Parse parses the files that belong to the package, and sets the others aside.
func Parse(sources []Source) (*Package, error) {
	p := &Package{sources: sources, fileSet: token.NewFileSet()}
	for _, source := range sources {
		if !isGo(source) {
			p.Outside = append(p.Outside, source)
			continue
		}
		isBuilt, err := isBuiltOn(build.Default.GOOS, build.Default.GOARCH, source)
		if err != nil {
			return nil, err
		}
		if !isBuilt {
			p.Outside = append(p.Outside, source)
			continue
		}
		syntax, err := parser.ParseFile(p.fileSet, source.Name, source.Text,
			parser.ParseComments|parser.SkipObjectResolution)
		if err != nil {
			return nil, err
		}
		if usesCgo(syntax) || isTest(source) && strings.HasSuffix(syntax.Name.Name, "_test") {
			p.Outside = append(p.Outside, source)
			continue
		}
		p.Files = append(p.Files, File{source, syntax, buildConditions(source, syntax), ast.IsGenerated(syntax)})
	}
	if len(p.Files) == 0 {
		return nil, errors.New("there are no Go files that build here without cgo")
	}
	return p, nil
}

// load parses and type-checks the package, and fails with its first error.
func load(sources []Source, libraries ExportData) (*Package, error) {
	p, err := Parse(sources)
	if err != nil {
		return nil, err
	}
	if problems := p.check(libraries); len(problems) > 0 {
		return nil, problems[0]
	}
	p.isProgram = p.Types.Name() == "main" && p.hasWorkingMain()
	return p, nil
}

func (p *Package) check(libraries ExportData) (problems []types.Error) {
	p.Info = &types.Info{
		Types:      map[ast.Expr]types.TypeAndValue{},
		Instances:  map[*ast.Ident]types.Instance{},
		Defs:       map[*ast.Ident]types.Object{},
		Uses:       map[*ast.Ident]types.Object{},
		Selections: map[*ast.SelectorExpr]*types.Selection{},
	}
	config := types.Config{
		Importer: importer.ForCompiler(p.fileSet, "gc", libraries.open),
		Sizes:    types.SizesFor("gc", build.Default.GOARCH),
		Error:    func(err error) { problems = append(problems, err.(types.Error)) },
	}
	var files []*ast.File
	for _, file := range p.Files {
		files = append(files, file.Syntax)
	}
	// The error that Check returns is the first of the problems.
	p.Types, _ = config.Check(".", p.fileSet, files, p.Info)
	return problems
}

func isGo(source Source) bool { return strings.HasSuffix(source.Name, ".go") }

func isTest(source Source) bool { return strings.HasSuffix(source.Name, "_test.go") }

func usesCgo(file *ast.File) bool {
	return slices.ContainsFunc(file.Imports, func(spec *ast.ImportSpec) bool {
		return spec.Path.Value == `"C"`
	})
}

func (p *Package) fileAt(position token.Pos) File {
	return p.Files[sort.Search(len(p.Files), func(i int) bool { return position <= p.Files[i].Syntax.FileEnd })]
}

// Offset gives a position as a number of bytes from the start of its file.
func (p *Package) Offset(position token.Pos) int { return p.fileSet.File(position).Offset(position) }

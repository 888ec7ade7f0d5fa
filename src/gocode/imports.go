package gocode

import (
	"bytes"
	"errors"
	"go/ast"
	"io"
	"slices"
	"strconv"
)

// ExportData holds the compiler's description of each imported package, by its path.
type ExportData map[string][]byte

func (libraries ExportData) open(path string) (io.ReadCloser, error) {
	data, isFound := libraries[path]
	if !isFound {
		return nil, errors.New("the go command didn't list it")
	}
	return io.NopCloser(bytes.NewReader(data)), nil
}

// ImportPaths lists the packages whose export data Read needs.
func (p *Package) ImportPaths() (paths []string) {
	for _, file := range p.Files {
		for _, spec := range file.Syntax.Imports {
			if path := importPath(spec); path != "unsafe" {
				paths = append(paths, path)
			}
		}
	}
	slices.Sort(paths)
	return slices.Compact(paths)
}

func importPath(spec *ast.ImportSpec) string {
	path, err := strconv.Unquote(spec.Path.Value)
	if err != nil {
		panic("the parser accepted the import path " + spec.Path.Value)
	}
	return path
}

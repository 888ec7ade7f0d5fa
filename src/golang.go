// The Go side of golang.stet. stet adds its types and a main function to this package.
package main

import "bundler/src/gocode"

func ImportPaths(sources []Source) ([]string, error) {
	code, err := gocode.Parse(toGoSources(sources))
	if err != nil {
		return nil, InvalidPackage{err.Error()}
	}
	return code.ImportPaths(), nil
}

func Inspect(sources []Source, libraries []Library) (Package, error) {
	code, err := gocode.Load(toGoSources(sources), exportData(libraries))
	if err != nil {
		return Package{}, InvalidPackage{err.Error()}
	}
	var facts Package
	for _, file := range code.Files {
		facts.Files = append(facts.Files, File{Source(file.Source), file.BuildScope()})
	}
	return facts, nil
}

func toGoSources(sources []Source) (converted []gocode.Source) {
	for _, source := range sources {
		converted = append(converted, gocode.Source(source))
	}
	return converted
}

func exportData(libraries []Library) gocode.ExportData {
	byPath := gocode.ExportData{}
	for _, library := range libraries {
		byPath[library.Path] = library.ExportData
	}
	return byPath
}

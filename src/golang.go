// The Go side of golang.stet. stet adds its types and a main function to this package.
package main

import "bundler/src/gocode"

func Inspect(sources []Source) (Package, error) {
	code, err := gocode.Load(toGoSources(sources))
	if err != nil {
		return Package{}, InvalidPackage{err.Error()}
	}
	var facts Package
	for _, file := range code.Files {
		facts.Files = append(facts.Files, File{Source(file.Source), file.BuildScope()})
	}
	return facts, nil
}

func toGoSources(sources []Source) (converted []gocode.Source) {
	for _, source := range sources {
		converted = append(converted, gocode.Source(source))
	}
	return converted
}

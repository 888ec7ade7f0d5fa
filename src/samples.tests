// Helpers for tests that start from a sample of Go.
import ./golang { Golang, Package, Source }

pub fn main_file(declarations: Str) -> Source {
  Source { name: "main.go", text: "package main\n\n{declarations}\n" }
}

pub fn inspect(declarations: Str) -> Package { Golang.inspect([main_file(declarations)], []) }

// A file that's built here, and one that takes its place on another platform.
pub fn two_builds(package_name: Str, here: Str, elsewhere: Str) -> List<Source> {
  [
    Source { name: "here.go", text: "//go:build !other\n\npackage {package_name}; {here}" },
    Source { name: "other.go", text: "//go:build other\n\npackage {package_name}; {elsewhere}" },
  ]
}

// All of a package's files, with the revised ones formatted and type-checked.
pub fn after_revision(originals: [Source], revised: [Source]) -> List<Source> {
  tidied = Golang.tidy(revised, originals, [])
  originals.map(source => copy (tidied.first_where(it => it.name == source.name) else source))
}

// Helpers for tests that start from a sample of Go.
import ./golang { Golang, Package, Source }

pub fn main_file(declarations: Str) -> Source {
  Source { name: "main.go", text: "package main\n\n{declarations}\n" }
}

pub fn inspect(declarations: Str) -> Package { Golang.inspect([main_file(declarations)], []) }

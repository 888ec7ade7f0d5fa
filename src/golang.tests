// These tests call the real Go code, in its sandbox.

test "files are sorted by the builds that they're in" {
  package = Golang.inspect(
    [
      Source { name: "a.go", text: "package p" },
      Source { name: "a_test.go", text: "package p" },
      Source { name: "external_test.go", text: "package p_test" },
      Source { name: "a_plan9.go", text: "package p" },
      Source { name: "tagged.go", text: "//go:build !plan9\n\npackage p" },
      Source { name: "ignored.go", text: "//go:build ignore\n\npackage main" },
      Source { name: "cgo.go", text: "package p\nimport \"C\"" },
      Source { name: "fast.s", text: "TEXT ·fast(SB),0,$0" },
    ],
    [],
  )

  expect package.files.map(file => "{file.source.name}:{file.build_scope}")
    == ["a.go:", "a_test.go:tests", "tagged.go:tagged.go"]
}

test "each import that needs export data is listed once" {
  sources = [
    Source { name: "a.go", text: `package p; import ("time"; "unsafe"; f "fmt")` },
    Source { name: "a_test.go", text: `package p; import ("testing"; "time")` },
    Source { name: "a_plan9.go", text: `package p; import "syscall"` },
  ]

  expect Golang.import_paths(sources) == ["fmt", "testing", "time"]
}

// These tests run the real main, and the real Go code, on a simulated machine. Those here are about
// reading a package, and those in scenes/ about each other subject.
import exec { Exec, Script }
import server/scenarios { CommandResult, run_command }

pub fn with_files(files: [(Str, Str)], scene: fn()) {
  scenarios.run(main, autostart: false, files: files.map(x => (x.0, x.1.bytes)), scene)
}

pub fn with_choices(source: Str, chosen: Str, scene: fn()) {
  with_files([("p/main.go", source), ("choices.txt", chosen)], scene)
}

test "only the files that Go would read are read" with scenarios {
  with_files([("p/a.go", "package p"), ("p/_draft.go", "not Go"), ("p/notes.txt", "")], () => {
    expect run_command("p") == CommandResult { stdout: "There's nothing to bundle.\n" }
  })
}

test "a package that doesn't compile is refused" with scenarios {
  files: List<(Str, Str)> = [
    ("syntax/a.go", "package p\nfunc"),
    ("types/a.go", "package p\nvar x = y"),
    ("empty/notes.txt", ""),
  ]

  with_files(files, () => {
    expect run_command("syntax") == CommandResult {
      exit_code: 1,
      stderr: "bundler: a.go:2:5: expected 'IDENT', found 'EOF'\n",
    }

    expect run_command("types")
      == CommandResult { exit_code: 1, stderr: "bundler: a.go:2:9: undefined: y\n" }
    expect run_command("empty") == CommandResult {
      exit_code: 1,
      stderr: "bundler: there are no Go files that build here without cgo\n",
    }

    expect run_command("missing")
      == CommandResult { exit_code: 2, stderr: "bundler: \"missing\": no such file or folder\n" }
  })
}

test "Go's longer errors keep their line breaks, but no other control character" with scenarios {
  files: List<(Str, Str)> = [
    ("p/a.go", "package main\n\nfunc show(a, b int) \{}\n\nfunc main() \{ show(1, 2, 3) }\n"),
    ("red/a.go", "package p; var _ int = `\u{1b}[31m\u{7}`"),
  ]

  with_files(files, () => {
    expect run_command("p") == CommandResult {
      exit_code: 1,
      stderr: "bundler: a.go:5:26: too many arguments in call to show\n\thave (number, number, number)\n\twant (int, int)\n",
    }

    expect run_command("red").stderr.contains("cannot use `\\x1b[31m\\x07`")
  })
}

test "an import that go can't find is reported" with scenarios {
  with_files([("p/a.go", "package p\nimport _ \"lost\"")], () => {
    settings = `{"GOHOSTOS": "linux", "GOHOSTARCH": "amd64", "GOFLAGS": "", "GOWORK": ""}`
    Exec.register("go", Script { steps: [:stdout(settings)] }, ["env"])
    lost = Script { steps: [:stderr("package lost is\n\tnot in std\n")], code: 1 }
    Exec.register("go", lost, ["list"])
    expect run_command("p") == CommandResult {
      exit_code: 2,
      stderr: "bundler: go list failed: package lost is\n\tnot in std\n",
    }
  })
}

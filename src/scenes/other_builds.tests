// Tests, other platforms and assembly, and the constraints that put a file in a build.
import server/scenarios { CommandResult, read_file, run_command, write_file }
import ../main { with_files }

test "a test's stub doesn't hide that the real method changes a variable" with scenarios {
  source = `
    package main
    type count struct{ n int }
    func (c *count) add() { c.n++ }
    type tally struct{ count }
    func show(name string, t tally)   { println(name, t.n) }
    func report(name string, t tally) { show(name, t) }
    func main() { name, t := "a", tally{}; report(name, t); t.add(); report(name, t) }
    `

  with_files([("p/a.go", source), ("p/a_test.go", `package main; func (tally) add() {}`)], () => {
    expect run_command("--propose p") == CommandResult {
      stdout: "# calls: 3, literals: 2\nnameTParams\{name, t}\n  show(name, t)\n  report(name, t)\n",
    }
  })
}

test "a min that only some builds have keeps its signature" with scenarios {
  source = `
    package main
    func span(start, end int) int  { return width(start, end) }
    func width(start, end int) int { return end - min(start, end) }
    func main() { println(span(1, 3)) }
    `

  own_min = `
    package main
    func min(a, b int) int { if a < b { return a }; return b }
    func check(start, end int) bool { return span(start, end) >= 0 }
    `

  (name, constraint) = each(("p/a_test.go", ""), ("p/b.go", "//go:build !plan9\n\n"))
  with_files([("p/a.go", source), (name, constraint + own_min)], () => {
    expect run_command("--propose p") == CommandResult {
      stdout: `
        # calls: 3, literals: 1
        startEndParams{start, end}
          span(start, end)
          width(start, end)
          check(start, end)

        `,
    }
  })
}

test "neither a test's stub nor the method that it hides can be chosen" with scenarios {
  source = `
    package main
    type mailer struct{}
    func (mailer) send(to, subject, body string) { println(to, subject, body) }
    type studio struct{ mailer }
    func notify(to, body string) { studio{}.send(to, "Booked", body) }
    func main() { notify("ann", "hi") }
    `

  method = each("studio.send", "mailer.send")
  files: List<(Str, Str)> = [
    ("p/a.go", source),
    ("p/a_test.go", `package main; func (studio) send(to, subject, body string) {}`),
    ("choices.txt", "letter\{to, body}\n  notify(to, body)\n  {method}(to, body)\n"),
  ]

  with_files(files, () => {
    expect run_command("--choices choices.txt p") == CommandResult {
      exit_code: 2,
      stderr: "bundler: choices.txt:3: {method} keeps its signature: one of its calls may mean something else without the tests, or on another platform\n",
    }
  })
}

test "beside another platform's file, a method may change a variable but takes no address"
    with scenarios {
  source = `
    package main
    type rate int
    func (r rate) cents() int { return int(r) * 100 }
    func quote(r rate, hours int) { println(r.cents()); show(r, hours) }
    func show(r rate, hours int)  { println(r, hours) }
    func main() {
      r, hours := rate(150), 9
      quote(r, hours)
      println(r.cents())
      show(r, hours)
    }
    `

  (has_other_platform, literals) = each((false, 1), (true, 2))
  with_files([("p/a.go", source)], () => {
    if has_other_platform {
      write_file("p/b_plan9.go", "package main; const abroad = true")
    }

    expect run_command("--propose p") == CommandResult {
      stdout: """
        # calls: 3, literals: {literals}
        rHoursParams\{r, hours}
          quote(r, hours)
          show(r, hours)

        """,
    }
  })
}

test "a function that assembly names in a header keeps its signature" with scenarios {
  files: List<(Str, Str)> = [
    ("p/a.go", "package p; func f(a, x, b int) \{ g(a, b) }; func g(a, b int) \{}"),
    ("p/jump.h", "#define GO JMP ·f(SB)"),
    ("p/jump.s", "#include \"jump.h\"\nTEXT ·jump(SB),4,$0\nGO"),
  ]

  with_files(files, () => {
    expect run_command("p").stdout.contains("f keeps its signature")
  })
}

const rates = `
  func init()          { set(2, 3) }
  func set(a, b int)   { store(a, b) }
  func store(a, b int) { rate = a * b }
  `

const rate = `package main; var rate = 1; func main() { println(rate) }`

test "nothing is saved if formatting would take a file out of a build" with scenarios {
  source = each("// +build pro\npackage main\n\n", "package main\n\n// +build pro\n\n") + rates
  with_files([("p/a.go", rate), ("p/b.go", source)], () => {
    expect run_command(each("p", "-n p", "--propose p")) == CommandResult {
      exit_code: 3,
      stderr: "bundler: nothing was saved, as formatting b.go would change which builds have it. Move or remove its misplaced // +build or //go:build line\n",
    }

    expect read_file("p/b.go") == source
  })
}

test "a well-placed +build line is no trouble, nor is one in a file that isn't revised"
    with scenarios {
  files: List<(Str, Str)> = [
    ("p/a.go", rate),
    ("p/b.go", "// +build !plan9\n\npackage main\n\n{rates}"),
    ("p/c.go", "// +build pro\npackage main\n\nconst edition = \"pro\"\n"),
  ]

  with_files(files, () => {
    expect run_command("p")
      == CommandResult { stdout: "aBParams\{a, b} removes 2 arguments\n  taken by set, store\n" }
  })
}

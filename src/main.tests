// These tests run the real main, and the real Go code, on a simulated machine.
import exec { Exec, Script }
import random
import server/scenarios { CommandResult, read_file, run_command, write_file }
import ./drawn_packages
import ./golang { Golang, Source }
import ./plain_search

pub fn with_files(files: [(Str, Str)], scene: fn()) {
  scenarios.run(main, autostart: false, files: files.map(x => (x.0, x.1.bytes)), scene)
}

test "only the files that Go would read are read" with scenarios {
  with_files([("p/a.go", "package p"), ("p/_draft.go", "not Go"), ("p/notes.txt", "")], () => {
    expect run_command("p") == CommandResult { stdout: "There's nothing to bundle.\n" }
  })
}

test "a package that doesn't compile is refused" with scenarios {
  files: List<(Str, Str)> = [
    ("syntax/a.go", "package p\nfunc"),
    ("types/a.go", "package p\nvar x = y"),
    ("empty/notes.txt", ""),
  ]

  with_files(files, () => {
    expect run_command("syntax") == CommandResult {
      exit_code: 1,
      stderr: "bundler: a.go:2:5: expected 'IDENT', found 'EOF'\n",
    }

    expect run_command("types")
      == CommandResult { exit_code: 1, stderr: "bundler: a.go:2:9: undefined: y\n" }
    expect run_command("empty") == CommandResult {
      exit_code: 1,
      stderr: "bundler: there are no Go files that build here without cgo\n",
    }

    expect run_command("missing")
      == CommandResult { exit_code: 2, stderr: "bundler: \"missing\": no such file or folder\n" }
  })
}

test "Go's longer errors keep their line breaks, but no other control character" with scenarios {
  files: List<(Str, Str)> = [
    ("p/a.go", "package main\n\nfunc show(a, b int) \{}\n\nfunc main() \{ show(1, 2, 3) }\n"),
    ("red/a.go", "package p; var _ int = `\u{1b}[31m\u{7}`"),
  ]

  with_files(files, () => {
    expect run_command("p") == CommandResult {
      exit_code: 1,
      stderr: "bundler: a.go:5:26: too many arguments in call to show\n\thave (number, number, number)\n\twant (int, int)\n",
    }

    expect run_command("red").stderr.contains("cannot use `\\x1b[31m\\x07`")
  })
}

test "an import that go can't find is reported" with scenarios {
  with_files([("p/a.go", "package p\nimport _ \"lost\"")], () => {
    settings = `{"GOHOSTOS": "linux", "GOHOSTARCH": "amd64", "GOFLAGS": "", "GOWORK": ""}`
    Exec.register("go", Script { steps: [:stdout(settings)] }, ["env"])
    lost = Script { steps: [:stderr("package lost is\n\tnot in std\n")], code: 1 }
    Exec.register("go", lost, ["list"])
    expect run_command("p") == CommandResult {
      exit_code: 2,
      stderr: "bundler: go list failed: package lost is\n\tnot in std\n",
    }
  })
}

pub const studio = `
  package studio

  func Book(date, venue string, start, end int) { reserve(date, venue, start, end) }

  func reserve(day, venue string, from, to int) { quote(day, venue, from, to); hours(from, to) }

  func quote(date, place string, start, end int) {}

  func hours(start, end int) {}

  func rebook(start int, note string, end int) { hours(start, end); pad(start, end) }

  func pad(start, end int) { rebook(next(), string(rune(next())), next()) }

  func next() int { return 0 }
  `

test "the report ranks the structs, and says why a function is left alone" with scenarios {
  with_files([("p/a.go", studio)], () => {
    expect run_command("p") == CommandResult {
      stdout: `
        dateVenueParams{date, venue, start, end} removes 6 arguments
          taken by reserve, quote
        startEndParams{start, end} removes 3 arguments
          taken by hours, pad
          not by rebook: it would reorder side effects
        Book keeps its signature: it's exported, and --exported wasn't given

        `,
    }
  })
}

test "side effects keep one function from a struct, and a use as a value keeps another"
    with scenarios {
  source = `
    package main
    var n int
    func next() int { n++; return n }
    func book(start, id, end int) { quote(start, end); println(id) }
    func hold(start, end int)     { quote(start, end) }
    func quote(start, end int)    { hours(start, end) }
    func hours(start, end int)    { println(end - start) }
    var later = hold
    func main() { book(next(), next(), next()); later(1, 2) }
    `

  with_files([("p/a.go", source)], () => {
    expect run_command("p") == CommandResult {
      stdout: `
        startEndParams{start, end} removes 3 arguments
          taken by quote, hours
          not by book: it would reorder side effects
        hold keeps its signature: it's used as a value

        `,
    }
  })
}

test "--min-size leaves out smaller groups" with scenarios {
  with_files([("p/a.go", studio)], () => {
    expect run_command("--min-size 1 p").exit_code == 2
    expect run_command("--min-size 5 p") == CommandResult { stdout: "There's nothing to bundle.\n" }
    expect not run_command("--min-size 4 p").stdout.contains("startEnd")
  })
}

test "--exported gives a library's functions a struct that its callers can build" with scenarios {
  source = `
    package p
    func Book(date, _v int) { quote(date, _v); Held(date, _v) }
    func quote(date, _v int) {}
    func Held(date, _v int) {}
    var _ = Held
    `

  with_files([("p/a.go", source)], () => {
    expect run_command("--exported p").stdout == `
      DateX_vParams{Date, X_v} removes 1 argument
        taken by Book, quote
      Held keeps its signature: it's used as a value

      `
  })
}

const quotes = `
  package main

  func Quote(start, end int) int { return price(start, end) }
  func price(start, end int) int { return 150 * hours(start, end) }
  func hours(start, end int) int { return end - start }

  `

test "an empty main doesn't make a plugin a program" with scenarios {
  with_files([("p/main.go", quotes + "func main() \{\n\t// This is a plugin.\n}\n")], () => {
    expect run_command("p") == CommandResult {
      stdout: `
        startEndParams{start, end} removes 2 arguments
          taken by price, hours
        Quote keeps its signature: it's exported, and --exported wasn't given

        `,
    }
  })
}

test "--exported gives a plugin's functions a struct that its host can build" with scenarios {
  with_files([("p/main.go", quotes + `func main() {}`)], () => {
    expect run_command("--exported p") == CommandResult {
      stdout: "StartEndParams\{Start, End} removes 2 arguments\n  taken by Quote, price, hours\n",
    }
  })
}

test "a program's exported functions may change" with scenarios {
  with_files([("p/main.go", quotes + `func main() { println(Quote(13, 22)) }`)], () => {
    expect run_command("p") == CommandResult {
      stdout: "startEndParams\{start, end} removes 3 arguments\n  taken by Quote, price, hours\n",
    }
  })
}

// A host can reach both the function and the method.
pub const plugin = `
  package main

  type Desk struct{}
  var Front Desk
  func (Desk) Book(start, end int) { price(start, end) }
  func Quote(start, end int)       { price(start, end) }
  func price(start, end int)       { hours(start, end) }
  func hours(start, end int)       {}
  `

test "a package main is revised as a library is, unless its main has a statement" with scenarios {
  (declarations, is_library) = each(
    ("", true),
    (`func main() {}`, true),
    ("func main() \{\n\n// println()\n/* println() */\n}", true),
    (`func main() { ; }`, true),  // go/format removes the empty statement.
    (`func main()`, true),
    (`func init() { println() }; func main() {}`, true),
    (`func (Desk) main() { println() }`, true),
    (`func (Desk) main() { println() }; func main() {}`, true),
    (`func (Desk) main() {}; func main() { println() }`, false),
    (`func main() { ; return }`, false),
    (`func main() { var _ int }`, false),
    (`func main() { {} }`, false),
  )

  options = each("", "--exported")
  files: List<(Str, Str)> = [
    ("p/a.go", plugin),
    ("p/main.go", "package main; {declarations}"),
    ("library/a.go", plugin.replace("package main", "package library")),
  ]

  with_files(files, () => {
    run = run_command("{options} p")
    expect run.exit_code == 0
    expect (run == run_command("{options} library")) == is_library
    expect (read_file("p/a.go")?.replace("package main", "package library")
        == read_file("library/a.go"))
      == is_library
  })
}

// Side effects keep book from taking values from both sides of x, so parts of the group are tried.
pub fn split_by_effects(side: Size) -> Text {
  names = List.filled_by(2 * side, number => "v{number}")
  values = names.join(", ")
  """
    func book({names[..side].join(", ")}, x, {names[side..].join(", ")} int) \{ quote({values}) }
    func quote({values} int) \{ println({values}) }
    func init() \{ book({List.filled(2 * side + 1, "next()").join(", ")}) }

    """
}

pub const counter = "package main\nvar n int\nfunc next() int \{ n++; return n }\n"

fn warning(functions: Str) -> Text {
  "bundler: the search was cut short in {functions}, so it may have missed a group\n"
}

test "a search that's cut short says so" with scenarios {
  with_files([("p/main.go", counter + split_by_effects(5))], () => {
    expect run_command(each("-n p", "p"))
      == CommandResult { stdout: "There's nothing to bundle.\n", stderr: warning("quote") }
  })
}

test "the warning names each function once, in the order that they're declared" with scenarios {
  // The first call is to the last of them, and the small group makes for a second round.
  template = `
    func book(LEFT, x, RIGHT int) { última(LEFT, RIGHT) }
    func hold(LEFT, x, RIGHT int) { desk(0).quote(LEFT, RIGHT) }
    func init() { book(EFFECTS); hold(EFFECTS) }
    type desk int
    func (desk) quote(LEFT, RIGHT int) {}
    func última(LEFT, RIGHT int) {}
    func f(a, b int) { g(a, b) }
    func g(a, b int) {}
    `

  source = template
    .replace("LEFT", "v0, v1, v2, v3, v4")
    .replace("RIGHT", "v5, v6, v7, v8, v9")
    .replace("EFFECTS", List.filled(11, "next()").join(", "))

  with_files([("p/a.go", counter + source)], () => {
    expect run_command("p") == CommandResult {
      stdout: "aBParams\{a, b} removes 1 argument\n  taken by f, g\n",
      stderr: warning("desk.quote, última"),
    }

    expect read_file("p/a.go")?.contains("func g(params aBParams)") == true
  })
}

test "a search that skips nothing gives no warning" with scenarios {
  with_files([("p/main.go", counter + split_by_effects(4))], () => {
    expect run_command("-n p") == CommandResult {
      stdout: `
        v0V1Params{v0, v1, v2, v3} removes 6 arguments
          taken by book, quote
        v4V5Params{v4, v5, v6, v7} removes 6 arguments
          taken by book, quote

        `,
    }
  })
}

// For each struct in a report, how many arguments it removes and the functions that take it.
fn reported_choices(printed: Str) -> List<(Int, Text)> {
  counts = printed.lines().filter_map(line => line.cut_text(" removes ").1?.cut(' ').0.to_int())
  takers = printed.lines().filter_map(line => line.strip_prefix("  taken by "))
  List.filled_by(counts.size, index => (counts[index], copy takers[index]))
}

fn plain_choices(source: Source) -> List<(Int, Text)> {
  package = Golang.inspect([source], [])
  plain_search.choose(package, 2).map(choice => {
    takers = Set.of(choice.receivers.map(it => package.variables[it.parameters[0]].function))
    (choice.removed_arguments, takers.map(id => package.functions[id].name).join(", "))
  })
}

test "unless it warns, a run on wide functions chooses what a plain search does" with scenarios {
  set_time_limit(120s)
  var rng = random.new(7), warned = 0, compared = 0
  with_files([("p/a.go", "")], () => {
    for _ in 0..200 {
      source = drawn_packages.draw_wide(edit rng)
      write_file("p/a.go", source.text)
      run = run_command("-n p")
      expect run.exit_code == 0
      if run.stderr.contains("the search was cut short") {
        warned += 1
        continue
      }

      // The source is here so that a failure prints it.
      expected = plain_choices(source)
      expect (source, reported_choices(run.stdout)) == (source, expected)
      compared += expected.size
    }
  })

  // The packages have to fall on both sides of the limit.
  expect warned > 20 and compared > 100
}

test "a proposal comes with the search's warning" with scenarios {
  with_files([("p/main.go", counter + split_by_effects(5))], () => {
    expect run_command("--propose p")
      == CommandResult { stdout: "# There's nothing to bundle.\n", stderr: warning("quote") }
  })
}

pub fn with_choices(source: Str, chosen: Str, scene: fn()) {
  with_files([("p/main.go", source), ("choices.txt", chosen)], scene)
}

test "a library's exported function takes a chosen struct only with --exported" with scenarios {
  with_choices(quotes, "Hours\{From, To}\nprice(start, end)\nQuote(start, end)", () => {
    expect run_command("--choices choices.txt p").stderr
      == "bundler: choices.txt:3: Quote keeps its signature: it's exported, and --exported wasn't given\n"
    expect run_command("--exported --choices choices.txt p")
      == CommandResult { stdout: "Hours\{From, To} removes 1 argument\n  taken by Quote, price\n" }
  })
}

test "a test's main doesn't make a plugin a program" with scenarios {
  main_test = `package main; func main() { println() }`
  with_files([("p/a.go", quotes), ("p/a_test.go", main_test)], () => {
    expect run_command("p").stdout.contains("Quote keeps its signature: it's exported")
  })
}

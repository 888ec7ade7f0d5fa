// The exported functions of libraries, plugins and programs.
import server/scenarios { CommandResult, read_file, run_command }
import ../main { with_choices, with_files }

test "--exported gives a library's functions a struct that its callers can build" with scenarios {
  source = `
    package p
    func Book(date, _v int) { quote(date, _v); Held(date, _v) }
    func quote(date, _v int) {}
    func Held(date, _v int) {}
    var _ = Held
    `

  with_files([("p/a.go", source)], () => {
    expect run_command("--exported p").stdout == `
      DateX_vParams{Date, X_v} removes 1 argument
        taken by Book, quote
      Held keeps its signature: it's used as a value

      `
  })
}

const quotes = `
  package main

  func Quote(start, end int) int { return price(start, end) }
  func price(start, end int) int { return 150 * hours(start, end) }
  func hours(start, end int) int { return end - start }

  `

test "an empty main doesn't make a plugin a program" with scenarios {
  with_files([("p/main.go", quotes + "func main() \{\n\t// This is a plugin.\n}\n")], () => {
    expect run_command("p") == CommandResult {
      stdout: `
        startEndParams{start, end} removes 2 arguments
          taken by price, hours
        Quote keeps its signature: it's exported, and --exported wasn't given

        `,
    }
  })
}

test "--exported gives a plugin's functions a struct that its host can build" with scenarios {
  with_files([("p/main.go", quotes + `func main() {}`)], () => {
    expect run_command("--exported p") == CommandResult {
      stdout: "StartEndParams\{Start, End} removes 2 arguments\n  taken by Quote, price, hours\n",
    }
  })
}

test "a program's exported functions may change" with scenarios {
  with_files([("p/main.go", quotes + `func main() { println(Quote(13, 22)) }`)], () => {
    expect run_command("p") == CommandResult {
      stdout: "startEndParams\{start, end} removes 3 arguments\n  taken by Quote, price, hours\n",
    }
  })
}

test "a test's main doesn't make a plugin a program" with scenarios {
  main_test = `package main; func main() { println() }`
  with_files([("p/a.go", quotes), ("p/a_test.go", main_test)], () => {
    expect run_command("p").stdout.contains("Quote keeps its signature: it's exported")
  })
}

test "a library's exported function takes a chosen struct only with --exported" with scenarios {
  with_choices(quotes, "Hours\{From, To}\nprice(start, end)\nQuote(start, end)", () => {
    expect run_command("--choices choices.txt p").stderr
      == "bundler: choices.txt:3: Quote keeps its signature: it's exported, and --exported wasn't given\n"
    expect run_command("--exported --choices choices.txt p")
      == CommandResult { stdout: "Hours\{From, To} removes 1 argument\n  taken by Quote, price\n" }
  })
}

// A host can reach both the function and the method.
pub const plugin = `
  package main

  type Desk struct{}
  var Front Desk
  func (Desk) Book(start, end int) { price(start, end) }
  func Quote(start, end int)       { price(start, end) }
  func price(start, end int)       { hours(start, end) }
  func hours(start, end int)       {}
  `

test "a package main is revised as a library is, unless its main has a statement" with scenarios {
  (declarations, is_library) = each(
    ("", true),
    (`func main() {}`, true),
    ("func main() \{\n\n// println()\n/* println() */\n}", true),
    (`func main() { ; }`, true),  // go/format removes the empty statement.
    (`func main()`, true),
    (`func init() { println() }; func main() {}`, true),
    (`func (Desk) main() { println() }`, true),
    (`func (Desk) main() { println() }; func main() {}`, true),
    (`func (Desk) main() {}; func main() { println() }`, false),
    (`func main() { ; return }`, false),
    (`func main() { var _ int }`, false),
    (`func main() { {} }`, false),
  )

  options = each("", "--exported")
  files: List<(Str, Str)> = [
    ("p/a.go", plugin),
    ("p/main.go", "package main; {declarations}"),
    ("library/a.go", plugin.replace("package main", "package library")),
  ]

  with_files(files, () => {
    run = run_command("{options} p")
    expect run.exit_code == 0
    expect (run == run_command("{options} library")) == is_library
    expect (read_file("p/a.go")?.replace("package main", "package library")
        == read_file("library/a.go"))
      == is_library
  })
}

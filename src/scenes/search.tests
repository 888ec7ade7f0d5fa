// What a plain run finds and reports, and when it warns that it may have missed a group.
import random
import server/scenarios { CommandResult, read_file, run_command, write_file }
import ../drawn_packages
import ../golang { Golang, Source }
import ../main { with_files }
import ../plain_search

pub const studio = `
  package studio

  func Book(date, venue string, start, end int) { reserve(date, venue, start, end) }

  func reserve(day, venue string, from, to int) { quote(day, venue, from, to); hours(from, to) }

  func quote(date, place string, start, end int) {}

  func hours(start, end int) {}

  func rebook(start int, note string, end int) { hours(start, end); pad(start, end) }

  func pad(start, end int) { rebook(next(), string(rune(next())), next()) }

  func next() int { return 0 }
  `

test "the report ranks the structs, and says why a function is left alone" with scenarios {
  with_files([("p/a.go", studio)], () => {
    expect run_command("p") == CommandResult {
      stdout: `
        dateVenueParams{date, venue, start, end} removes 6 arguments
          taken by reserve, quote
        startEndParams{start, end} removes 3 arguments
          taken by hours, pad
          not by rebook: it would reorder side effects
        Book keeps its signature: it's exported, and --exported wasn't given

        `,
    }
  })
}

test "--min-size leaves out smaller groups" with scenarios {
  with_files([("p/a.go", studio)], () => {
    expect run_command("--min-size 1 p").exit_code == 2
    expect run_command("--min-size 5 p") == CommandResult { stdout: "There's nothing to bundle.\n" }
    expect not run_command("--min-size 4 p").stdout.contains("startEnd")
  })
}

test "side effects keep one function from a struct, and a use as a value keeps another"
    with scenarios {
  source = `
    package main
    var n int
    func next() int { n++; return n }
    func book(start, id, end int) { quote(start, end); println(id) }
    func hold(start, end int)     { quote(start, end) }
    func quote(start, end int)    { hours(start, end) }
    func hours(start, end int)    { println(end - start) }
    var later = hold
    func main() { book(next(), next(), next()); later(1, 2) }
    `

  with_files([("p/a.go", source)], () => {
    expect run_command("p") == CommandResult {
      stdout: `
        startEndParams{start, end} removes 3 arguments
          taken by quote, hours
          not by book: it would reorder side effects
        hold keeps its signature: it's used as a value

        `,
    }
  })
}

// Side effects keep book from taking values from both sides of x, so parts of the group are tried.
pub fn split_by_effects(side: Size) -> Text {
  names = List.filled_by(2 * side, number => "v{number}")
  values = names.join(", ")
  """
    func book({names[..side].join(", ")}, x, {names[side..].join(", ")} int) \{ quote({values}) }
    func quote({values} int) \{ println({values}) }
    func init() \{ book({List.filled(2 * side + 1, "next()").join(", ")}) }

    """
}

pub const counter = "package main\nvar n int\nfunc next() int \{ n++; return n }\n"

fn warning(functions: Str) -> Text {
  "bundler: the search was cut short in {functions}, so it may have missed a group\n"
}

test "a search that's cut short says so" with scenarios {
  with_files([("p/main.go", counter + split_by_effects(5))], () => {
    expect run_command(each("-n p", "p"))
      == CommandResult { stdout: "There's nothing to bundle.\n", stderr: warning("quote") }
  })
}

test "a proposal comes with the search's warning" with scenarios {
  with_files([("p/main.go", counter + split_by_effects(5))], () => {
    expect run_command("--propose p")
      == CommandResult { stdout: "# There's nothing to bundle.\n", stderr: warning("quote") }
  })
}

test "the warning names each function once, in the order that they're declared" with scenarios {
  // The first call is to the last of them, and the small group makes for a second round.
  template = `
    func book(LEFT, x, RIGHT int) { última(LEFT, RIGHT) }
    func hold(LEFT, x, RIGHT int) { desk(0).quote(LEFT, RIGHT) }
    func init() { book(EFFECTS); hold(EFFECTS) }
    type desk int
    func (desk) quote(LEFT, RIGHT int) {}
    func última(LEFT, RIGHT int) {}
    func f(a, b int) { g(a, b) }
    func g(a, b int) {}
    `

  source = template
    .replace("LEFT", "v0, v1, v2, v3, v4")
    .replace("RIGHT", "v5, v6, v7, v8, v9")
    .replace("EFFECTS", List.filled(11, "next()").join(", "))

  with_files([("p/a.go", counter + source)], () => {
    expect run_command("p") == CommandResult {
      stdout: "aBParams\{a, b} removes 1 argument\n  taken by f, g\n",
      stderr: warning("desk.quote, última"),
    }

    expect read_file("p/a.go")?.contains("func g(params aBParams)") == true
  })
}

test "a search that skips nothing gives no warning" with scenarios {
  with_files([("p/main.go", counter + split_by_effects(4))], () => {
    expect run_command("-n p") == CommandResult {
      stdout: `
        v0V1Params{v0, v1, v2, v3} removes 6 arguments
          taken by book, quote
        v4V5Params{v4, v5, v6, v7} removes 6 arguments
          taken by book, quote

        `,
    }
  })
}

// For each struct in a report, how many arguments it removes and the functions that take it.
fn reported_picks(printed: Str) -> List<(Int, Text)> {
  counts = printed.lines().filter_map(line => line.cut_text(" removes ").1?.cut(' ').0.to_int())
  takers = printed.lines().filter_map(line => line.strip_prefix("  taken by "))
  List.filled_by(counts.size, index => (counts[index], copy takers[index]))
}

fn plain_picks(source: Source) -> List<(Int, Text)> {
  package = Golang.inspect([source], [])
  plain_search.choose(package, 2).map(pick => {
    takers = Set.of(pick.receivers.map(it => package.variables[it.parameters[0]].function))
    (pick.removed_arguments, takers.map(id => package.functions[id].name).join(", "))
  })
}

test "unless it warns, a run on wide functions chooses what a plain search does" with scenarios {
  set_time_limit(120s)
  var rng = random.new(7), warned = 0, compared = 0
  with_files([("p/a.go", "")], () => {
    for _ in 0..200 {
      source = drawn_packages.draw_wide(edit rng)
      write_file("p/a.go", source.text)
      run = run_command("-n p")
      expect run.exit_code == 0
      if run.stderr.contains("the search was cut short") {
        warned += 1
        continue
      }

      // The source is here so that a failure prints it.
      expected = plain_picks(source)
      expect (source, reported_picks(run.stdout)) == (source, expected)
      compared += expected.size
    }
  })

  // The packages have to fall on both sides of the limit.
  expect warned > 20 and compared > 100
}

import random
import ./drawn_packages
import ./golang { Golang, Source }
import ./plain_search { Pick, Taken }
import ./samples { inspect }

// Writes each bundle as its score and its receivers, such as "2: f(a b) g(x y)".
fn describe(package: Package) -> List<Text> { describe_plan(package, make(package, 2)) }

fn describe_plan(package: Package, plan: Plan) -> List<Text> {
  plan.bundles.map(bundle => {
    receivers = bundle.receivers.map(receiver => {
      names = receiver.parameters.map(id => package.variables[id].name)
      "{package.functions[receiver.function].name}({names.join(" ")})"
    })

    "{bundle.removed_arguments}: {receivers.join(" ")}"
  })
}

fn bundles_in(declarations: Str) -> List<Text> { describe(inspect(declarations)) }

const overlapping = `
  func f(a, b, c, d int) { g(a, b, c); h(c, d) }
  func g(a, b, c int) {}
  func h(c, d int) {};
  `

test "of two overlapping groups, the one that removes more arguments wins" {
  expect bundles_in(overlapping) == ["2: f(a b c) g(a b c)"]

  // With three calls to h, its group takes c. What's left of the other is still worth a struct.
  expect bundles_in(overlapping + `func main() { h(1, 2); h(3, 4) }`)
    == ["3: f(c d) h(c d)", "1: f(a b) g(a b)"]
}

test "a tie goes to the group with more fields" {
  expect bundles_in(overlapping + `func main() { h(1, 2) }`) == ["2: f(a b c) g(a b c)"]
}

test "a tie between groups of one size goes to the one that's declared first" {
  expect bundles_in(
    `func f(a, b, c int) { h(a, c); g(a, b) }; func g(a, b int) {}; func h(a, c int) {}`
  ) == ["1: f(a b) g(a b)"]
}

test "a group has to reach two functions" {
  expect bundles_in(`func f(a, b int) { f(a, b) }`).is_empty()
  expect bundles_in(`
    func main() { x, y := 1, 2; f(x, y); g(y, x) }
    func f(a, b int) {}
    func g(b, a int) {}
    `)
    == ["2: f(a b) g(a b)"]
}

test "parameters are bundled even if they're passed on with a value that can't be a field" {
  expect bundles_in(`func f(a, b int) { c := 1; g(a, b, c) }; func g(a, b, c int) {}`)
    == ["1: f(a b) g(a b)"]
  expect bundles_in(
    `func f(a, b, c int) { c, x := 1, 2; g(a, b, c); _ = x }; func g(a, b, c int) {}`
  ) == ["1: f(a b) g(a b)"]
}

test "the narrower group wins if the function that adds a value to it is called often enough" {
  source = `
    func f(a, b int) { c := 1; g(a, b, c) }
    func g(a, b, c int) { h(a, b, c) }
    func h(a, b, c int) {};
    `

  expect bundles_in(source + `func main() { f(1, 2); f(1, 2) }`) == ["4: g(a b c) h(a b c)"]
  expect bundles_in(source + `func main() { f(1, 2); f(1, 2); f(1, 2) }`)
    == ["5: f(a b) g(a b) h(a b)"]
}

test "a function can take the same struct twice" {
  expect bundles_in(`
    func line(x1, y1, x2, y2 int) { dot(x1, y1); dot(x2, y2) }
    func dot(x, y int) {}
    `)
    == ["2: line(x1 y1) line(x2 y2) dot(x y)"]
}

test "pinned functions and calls with side effects stay out of a bundle" {
  package = inspect(`
    func next() int { return 0 }
    func main() { mixed(next(), next(), next()); _ = pinned }
    func mixed(a, x, b int) { f(a, b) }
    func pinned(a, b int) { f(a, b); g(a, b) }
    func f(a, b int) {}
    func g(a, b int) {}
    `)

  expect describe(package) == ["3: f(a b) g(a b)"]
  expect make(package, 2).bundles[0].out_of_order.map(id => package.functions[id].name) == ["mixed"]
}

test "a function that side effects keep from a whole group may take a part of it" {
  expect bundles_in(`
    func next() int { return 0 }
    func main() { f(next(), next(), next(), next()) }
    func f(a, b, x, c int) { g(a, b, c) }
    func g(a, b, c int) {}
    `)
    == ["2: f(a b) g(a b)"]
}

test "the many parts of a wide group neither stall the search nor crowd out the whole" {
  names = List.filled_by(30, number => "p{number}").join(", ")
  effects = List.filled(32, "<-c").join(", ")
  package = inspect("""
    var c chan int
    func main() \{ f({effects}) }
    func f(first, x, {names} int) \{ g(first, {names}) }
    func g(first, {names} int) \{ h(first, {names}) }
    func h(first, {names} int) \{}
    """)

  // Without `first`, f can take the group too.
  expect make(package, 2).bundles.map(bundle => bundle.removed_arguments) == [3 * 29]
  expect make(package, 31).bundles.map(bundle => bundle.removed_arguments) == [2 * 30]

  // The first round skips some parts, though the last has nothing left to skip.
  expect make(package, 2).cut_short.map(id => package.functions[id].name) == ["g"]
  expect make(package, 31).cut_short.is_empty()
}

test "a part of a group wins if a function can then take it often enough" {
  expect bundles_in(`
    func main() { f(1, 2, 3, 4, 5, 6, 7); f(1, 2, 3, 4, 5, 6, 7); f(1, 2, 3, 4, 5, 6, 7); f(1, 2, 3, 4, 5, 6, 7) }
    func f(x1, y1, x2, y2, x3, y3, z int) { g(x1, y1, z); g(x2, y2, z); g(x3, y3, z) }
    func g(x, y, z int) {}
    `)
    == ["15: f(x1 y1) f(x2 y2) f(x3 y3) g(x y)"]
}

// A Go file's name and constraint, with the builds that it's in.
data Placement { suffix: Text, constraint: Text, builds: Set<Text> }

// A build is named by its tags, which are x and y, and by t if it has the tests.
fn placements() -> List<Placement> {
  constraints: List<(Str, List<Text>)> = [
    ("", ["", "x", "y", "xy"]),
    ("//go:build !x", ["", "y"]),
    ("//go:build !y", ["", "x"]),
    ("//go:build !x && !y", [""]),
    ("//go:build (!y && (!x))", [""]),
    ("//go:build !x\n// +build !x", ["", "y"]),
    ("/*\n//go:build !x\n*/", ["", "x", "y", "xy"]),
    ("/**/ //go:build !x", ["", "x", "y", "xy"]),
    ("/**/ //go:build (", ["", "x", "y", "xy"]),
  ]

  constraints.flat_map(((constraint, builds)) => {
    with_tests = builds.map(tags => "{tags}t")
    [
      Placement { suffix: "", constraint, builds: Set.of(builds + with_tests) },
      Placement { suffix: "_test", constraint, builds: Set.of(with_tests) },
    ]
  })
}

fn Placement.source(self, stem: Str, declaration: Str) -> Source {
  Source { name: "{stem}{@suffix}.go", text: "{@constraint}\n\npackage p; {declaration}" }
}

test "a struct is declared in the first file that's in every build that needs it, if there's one" {
  first = each(placements())
  second = each(placements())
  package = Golang.inspect(
    [first.source("a", `func f(a, b int) { g(a, b) }`), second.source("b", `func g(a, b int) {}`)],
    [],
  )

  homes = make(package, 2).bundles.map(bundle => package.functions[bundle.home.function].name)
  expect homes.join(" ")
    == if first.builds.has_all(second.builds) {
      "f"
    } else if second.builds.has_all(first.builds) {
      "g"
    } else {
      ""
    }
}

test "two files with the same build constraint can share a struct" {
  header = "//go:build !plan9\n\npackage p;"
  package = Golang.inspect(
    [
      Source { name: "a.go", text: header + `func f(a, b int) { g(a, b) }` },
      Source { name: "b.go", text: header + `func g(a, b int) {}` },
    ],
    [],
  )

  expect describe(package) == ["1: f(a b) g(a b)"]
}

test "a part of a group may have a file to be declared in, though the whole has none" {
  package = Golang.inspect(
    [
      Source {
        name: "a_test.go",
        text: `package p; func f(a, b, c int) { g(a, b, c) }; func g(a, b, c int) { h(a, b, c) }`,
      },
      Source {
        name: "tagged.go",
        text: "//go:build !plan9\n\npackage p; func h(a, b, c int) \{ h(<-n, <-n, <-n) }; var n chan int",
      },
    ],
    [],
  )

  expect describe(package) == ["1: f(a c) g(a c)"]
}

// A plan's bundles, as the plain search would give them.
pub fn as_picks(chosen: Plan) -> List<Pick> {
  chosen.bundles.map(bundle => Pick {
    receivers: bundle.receivers.map(receiver => Taken {
      parameters: receiver.parameters.sorted(),
      anchor: chosen.signatures[receiver.function].packs[receiver.pack].anchor,
    }),
    out_of_order: bundle.out_of_order,
    removed_arguments: bundle.removed_arguments,
  })
}

test "the bundles are those that a plain search chooses" {
  set_time_limit(120s)
  has_side_effects = each(false, true)
  var rng = random.new(5), picks = List<Pick>()
  for _ in 0..1500 {
    sources = drawn_packages.draw(edit rng, has_side_effects)
    package = Golang.inspect(sources, [])
    min_size = if rng.below(4) == 0 { 3 } else { 2 }
    expected = plain_search.choose(package, min_size)

    // The sources are here so that a failure prints them.
    chosen = make(package, min_size)
    expect (sources, as_picks(chosen)) == (sources, expected)
    expect chosen.cut_short.is_empty()
    picks += expected
  }

  // The packages have to give the search something to do.
  expect picks.size > 1000
  expect (picks.count(pick => not pick.out_of_order.is_empty()) > 10) == has_side_effects
}

// These samples give each parameter a letter of its own.
fn carriers_of(package: Package, words: Str) -> List<Carrier> {
  words.words().map(word => word.char_list().map(letter => {
    package.variables.find_where(it => it.name == "{letter}") else panic("no such parameter")
  }))
}

test "a draft keeps each struct's order of fields, and lists the structs best first" {
  package = inspect(`
    func one(a, b, c, d int) { two(1, 2); three(1, 2); three(1, 2) }
    func two(e, f int) {}
    func three(g, h int) {}
    `)

  var draft = Draft(package)
  expect draft.add(carriers_of(package, "ba fe")) and draft.add(carriers_of(package, "dc gh"))
  expect describe_plan(package, draft.finish())
    == ["2: one(d c) three(g h)", "1: one(b a) two(f e)"]
  expect draft.finish().bundles.map(bundle => bundle.order_chosen) == [1, 0]
}

test "a draft adds none of a struct unless it can add all of it" {
  package = inspect(`
    func one(a, b int) { busy(<-n, <-n, <-n); _ = pinned }
    func two(c, d int) {}
    func busy(e, x, f int) {}
    func pinned(g, h int) {}
    var n chan int
    `)

  var draft = Draft(package)
  expect not draft.add(carriers_of(package, each("ab cd ef", "ab cd gh", "ab cd ba", "ab")))
  expect draft.finish() == Draft(package).finish()
}

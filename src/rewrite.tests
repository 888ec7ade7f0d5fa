import random
import ./drawn_packages
import ./golang { Golang }
import ./naming
import ./plan
import ./samples { after_revision, main_file, two_builds }

fn count_arguments(package: Package) -> Int { package.calls.sum(call => call.arguments.size) }

// All of the package's files, once the search's structs are made.
fn revised_files(originals: [Source], is_pointer: Bool = false) -> List<Source> {
  package = Golang.inspect(originals, [])
  chosen = plan.make(package, 2)
  styles = naming.name_structs(package, chosen.bundles).map(it => StructStyle { ..it, is_pointer })
  Revision { sources, literals } = revise(package, chosen, styles)
  tidied = after_revision(originals, sources)

  // The numbers that the groups were ranked by have to come true.
  expect count_arguments(package) - count_arguments(Golang.inspect(tidied, []))
    == chosen.bundles.sum(bundle => bundle.removed_arguments)

  text = tidied.map(source => source.text).join("")
  expect literals == styles.map(it => text.count("{it.type_name}\{"))

  tidied
}

// The revised declarations, with two spaces for each tab.
fn revised(declarations: Str, is_pointer: Bool = false) -> Text {
  revised_files([main_file(declarations)], is_pointer)[0].text
    .trim_prefix("package main")
    .trim()
    .replace("\t", "  ")
}

test "a drawn package still compiles, and loses as many arguments as the ranking said" {
  set_time_limit(120s)
  var rng = random.new(6), changed = 0
  for _ in 0..500 {
    originals = drawn_packages.draw(edit rng, has_side_effects: true)
    if revised_files(originals) != originals { changed += 1 }
  }

  expect changed > 250
}

test "a struct is built where its values meet, and then passed on whole" {
  expect revised(`
    func main() { book(1, "hall", true) }

    // book is documented.
    func book(date int, venue string, isPaid bool) { quote(venue, 5, date) }

    func quote(place string, rate, date int) { println(place, rate*date) }
    `)
    == `
      func main() { book(dateVenueParams{date: 1, venue: "hall"}, true) }

      // dateVenueParams holds values that are passed along together.
      type dateVenueParams struct {
        date  int
        venue string
      }

      // book is documented.
      func book(params dateVenueParams, isPaid bool) { quote(params, 5) }

      func quote(params dateVenueParams, rate int) { println(params.venue, rate*params.date) }
      `
}

test "a struct doesn't come between a directive and its function" {
  expect revised(
    "//go:noinline\n\n// f is documented.\nfunc f(a, b int) \{ g(a, b) }\nfunc g(a, b int) \{}"
  ).contains("//go:noinline\n\n// f is documented.\nfunc f(params aBParams)")
}

test "a literal lists its values in the order that they were evaluated" {
  expect revised(`
    func f(a, b int) { g(b, a) }
    func g(b, a int) int { return g(g(1, 2), <-c) }
    var c chan int
    `)
    .contains(`return g(aBParams{b: g(aBParams{b: 1, a: 2}), a: <-c})`)
}

test "values that are swapped get a new struct" {
  expect revised(`func f(a, b int) { g(a, b); g(b, a) }; func g(a, b int) {}`)
    .contains(`{ g(params); g(aBParams{a: params.b, b: params.a}) }`)
}

test "other parameters keep their types, and variadic arguments their place" {
  text = revised(`
    func f(x, a, y, z, b int, rest ...int) { g(a, b, rest...); g(a, b); g(a, b, 1, 2) }
    func g(a, b int, rest ...int) {}
    `)

  expect text.contains(`func f(x int, params aBParams, y, z int, rest ...int)`)
  expect text.contains(`g(params, rest...)`) and text.contains(`g(params, 1, 2)`)
}

test "a new variable hides no name that its function uses" {
  expect revised(`
    var params int
    func line(x1, y1, x2, y2 int) { dot(x1, y1); dot(x2, y2); _ = params }
    func dot(x, y int) {}
    `)
    .contains(`func line(x1Y1 x1Y1Params, x1Y12 x1Y1Params) { dot(x1Y1); dot(x1Y12); _ = params }`)
}

test "comments stay with their parameters and arguments" {
  expect revised(`
    func f(
      // which day
      date int,
      venue /* short */ string, // where
      rate int, // per hour
    ) {
      g(date /* same */, venue)
      g(1, // first
        "hall")
    }

    func g(date int, venue string /* again */) {}
    `)
    == `
      // dateVenueParams holds values that are passed along together.
      type dateVenueParams struct {
        // which day
        date  int
        venue string /* short */ // where
      }

      func f(
        params dateVenueParams,
        rate int, // per hour
      ) {
        g(params /* same */)
        g(
          dateVenueParams{
            date:  1, // first
            venue: "hall",
          },
        )
      }

      func g(params dateVenueParams /* again */) {}
      `
}

const chain = `func f(a, b int) { g(a, b) }; func g(a, b int) {};`

test "variables that several calls pass are put in one struct, where they first meet" {
  text = revised(
    chain + `
      func main() {
        x := 1
        if x > 0 {
          y := 2 // the last
          f(x, y)
          defer func() { g(x, y) }()
        }
      }
      `
  )

  expect text.contains(`
        y := 2 // the last
        params := aBParams{a: x, b: y}
        f(params)
        defer func() { g(params) }()
    `)
}

test "a function that keeps its signature builds the struct first" {
  expect revised(chain + `func pinned(x, y int) { f(x, y); g(x, y) }; var _ = pinned`).contains(`
    func pinned(x, y int) {
      params := aBParams{a: x, b: y}
      f(params)
      g(params)
    }
    `)
}

test "a struct can be built once from another's fields" {
  expect revised(`func f(a, b int) { g(a, b); g(b, a); g(b, a) }; func g(a, b int) {}`)
    .contains(`aB := aBParams{a: params.b, b: params.a}`)
}

test "each call builds its own struct where one for all could be stale or out of reach" {
  body = each(
    `x, y := 1, 2; f(x, y); y++; g(x, y)`,
    `x, y := 1, 2; p := &x; f(x, y); *p = 3; g(x, y)`,
    `if x, y := 1, 2; x < y { f(x, y); g(x, y) }`,
    `for x, y := range []int{1} { f(x, y); g(x, y) }`,
    `var (x, y = 1, 2; _ = func() { f(x, y) }); g(x, y)`,
  )

  expect revised("{chain} func main() \{ {body} }").count(`aBParams{a: x, b: y})`) == 2
}

test "a starred struct is declared as any other, and is taken, built and handed on by pointer" {
  expect revised(
    `
      func f(a, x, b int) { g(a, b); g(b, a) }

      func g(a, b int) { println(a, b) }

      func main() {
        x, y := 1, 2
        f(x, 0, y)
        g(x, y)
      }
      `,
    is_pointer: true,
  ) == `
    // aBParams holds values that are passed along together.
    type aBParams struct {
      a int
      b int
    }

    func f(params *aBParams, x int) { g(params); g(&aBParams{a: params.b, b: params.a}) }

    func g(params *aBParams) { println(params.a, params.b) }

    func main() {
      x, y := 1, 2
      params := &aBParams{a: x, b: y}
      f(params, 0)
      g(params)
    }
    `
}

test "a function that changes a starred struct copies it, and doesn't hand its copy on" {
  expect revised(
    `
      func f(a, b int) { g(a, b); h(a, b) }

      func g(a, b int) { // It's late.
        defer h(a, b)
        b++
      }

      func h(a, b int) {}
      `,
    is_pointer: true,
  )
    .ends_with(`
      func f(params *aBParams) { g(params); h(params) }

      func g(params *aBParams) { // It's late.
        paramsCopy := *params
        params = &paramsCopy
        defer h(&aBParams{a: params.a, b: params.b})
        params.b++
      }

      func h(params *aBParams) {}
      `)
}

// Whether a function with this statement copies its starred struct. Just then, it builds a new one.
fn is_copied(statement: Str) -> Bool {
  declarations = `
    type T struct{ n int; row [2]int; next *T; list []int }
    func (t *T) bump() {}
    func (t T) peek() {}
    func g(a T, b int) {}
    `

  text = revised("{declarations}\nfunc f(a T, b int) \{{statement}; g(a, b)}", is_pointer: true)
  expect text.contains("paramsCopy := *params") == not text.contains("g(params)")
  text.contains("paramsCopy := *params")
}

test is_copied {
  "b = 1"                      => true
  "a.row[0]++"                 => true
  `for b = range a.list {}`    => true
  "a.peek()"                   => false
  "a.next.bump()"              => false
  "a.next.n, a.list[0] = 1, 2" => false
  `{ b := b; b++ }`            => false
  `go func() { _ = b }()`      => false
}

test "a copy hides no name that its function uses, and only a struct that changes has one" {
  text = revised(
    `
      var paramsCopy int
      func line(x1, y1, x2, y2 int) { x1 = paramsCopy; dot(x1, y1); dot(x2, y2) }
      func dot(x, y int) {}
      `,
    is_pointer: true,
  )

  expect text.contains(`
    func line(params *x1Y1Params, x1Y1 *x1Y1Params) {
      paramsCopy2 := *params
      params = &paramsCopy2
      params.x1 = paramsCopy
      dot(&x1Y1Params{x1: params.x1, y1: params.y1})
      dot(x1Y1)
    }
    `)
}

test "a type parameter that an alias ignores still can't be in a field" {
  expect revised(`
    type ID[T any] = int
    func f[T any](id ID[T], a, b int) { g(id, a, b) }
    func g(id, a, b int) {}
    `)
    .contains(`func f[T any](id ID[T], params aBParams)`)
}

const type_shapes: List<Text> = [
  "*$",
  "[]$",
  "[2]$",
  "chan $",
  "map[*$]int",
  "map[int]$",
  "func($)",
  "func() $",
  "struct\{ x $ }",
  "interface\{ m($) }",
  "Named[$]",
  "Alias[$]",
  "Ignoring[$]",
]

test "however a type is spelled, it becomes a field just if it has no type parameter" {
  innermost = each("T", "int")
  spelled = each(type_shapes).replace("$", each(type_shapes).replace("$", innermost))
  text = revised("""
    type Named[U any] []U; type Alias[U any] = []U; type Ignoring[U any] = int
    func f[T any](a {spelled}, b int) \{ g[T](a, b) }
    func g[T any](a {spelled}, b int) \{}
    """)

  expect text.contains("aBParams") == (innermost == "int")
}

// Revises a package whose builds differ in one file, and returns the file that they share. It has
// to type-check in the other build too.
fn revised_in_two_builds(common: Str, here: Str, elsewhere: Str) -> Text {
  files = revised_files([main_file(common)] + two_builds("main", here, elsewhere))
  main = files.first_where(file => file.name == "main.go") else panic("no file is dropped")
  _ = Golang.inspect([main, Source { name: "other.go", text: "package main; {elsewhere}" }], [])
  main.text
}

test "a variable that another build may change isn't put in one struct for several calls" {
  expect revised_in_two_builds(
    `
      type meter int
      func f(m meter, n int) { g(m, n) }
      func g(m meter, n int) {}
      func main() { m, n := meter(0), 1; f(m, n); m.bump(); f(m, n) }
      `,
    here: `func (meter) bump() {}`,
    elsewhere: `func (m *meter) bump() { *m++ }`,
  ).count(`f(mNParams{m: m, n: n})`) == 2
}

test "a call that means another method in another build is left alone" {
  expect revised_in_two_builds(
    `type plain struct{}; func (plain) add(a, b int) {}; func main() { sum{}.add(1, 2) }`,
    here: `type sum struct{}; func (sum) add(a, b int) { fast(a, b) }; func fast(a, b int) {}`,
    elsewhere: `type sum struct{ plain }`,
  ).contains(`sum{}.add(1, 2)`)
}

test "types that are identical only in this build don't share a field" {
  expect revised_in_two_builds(
    `func f(h handle, n int) {}; func g(h, n int) { _ = h + n }`,
    here: `type handle = int; func main() { h, n := 1, 2; f(h, n); g(h, n) }`,
    elsewhere: `type handle = uintptr`,
  ).contains(`func g(h, n int)`)
}

test "arrays that are as long only in this build don't share a field" {
  expect revised_in_two_builds(
    `func f(h [size]byte, n int) {}; func g(h [4]byte, n int) { h = [4]byte{} }`,
    here: `const size = 4; func main() { h, n := [4]byte{}, 2; f(h, n); g(h, n) }`,
    elsewhere: `const size = 8`,
  ).contains(`func g(h [4]byte, n int)`)
}

// Each call builds without its hider, which gives its name another meaning.
const hidden_calls: List<(Text, Text)> = [
  ("_ = min(a, b)", `func min(a, b int) int { g(a, b); return a }`),
  ("println(a, b)", `func println(a, b int, rest ...any) {}`),
  ("print(a, b)", `var print = func(a, b int) {}`),
  ("outer\{}.method(a, b)", `func (outer) method(a, b int) { g(a, b) }`),
  ("(&outer\{}).method(a, b)", `func (*middle) method(a, b int) { g(a, b) }`),
  ("_ = outer\{}.method", `func (outer) method() {}`),
  ("outer\{}.field(a, b)", `func (outer) field(a, b int) { g(a, b) }`),
  ("outer\{}.abstract(a, b)", `func (middle) abstract(a, b int) { g(a, b) }`),
  ("var _ func(int, int) = outer\{}.method", `func (outer) method(a, b int) {}`),
]

test "whatever a test or a platform hides, the package still compiles without that file" {
  (statement, hider) = each(hidden_calls)
  (name, constraint) = each(("a_test.go", ""), ("a.go", "//go:build !plan9\n\n"))
  real = main_file("""
    type inner struct\{ field func(a, b int) }
    func (inner) method(a, b int) \{ g(a, b) }
    type sender interface\{ abstract(...int) }
    type middle struct\{ inner; sender }
    type outer struct\{ middle }
    func f(a, b int) \{ g(a, b); {statement} }
    func g(a, b int) \{}
    """)

  files = revised_files([real, Source { name, text: "{constraint}package main; {hider}" }])
  revised = files.filter(file => file.name == "main.go")
  expect revised[0].text.contains("func g(params aBParams)")
  _ = Golang.inspect(revised, [])
}

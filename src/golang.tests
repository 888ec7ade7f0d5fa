// These tests call the real Go code, in its sandbox.
import ./samples { inspect, two_builds }

test "files are sorted by the builds that they're in" {
  package = Golang.inspect(
    [
      Source { name: "a.go", text: "package p" },
      Source { name: "a_test.go", text: "package p" },
      Source { name: "external_test.go", text: "package p_test" },
      Source { name: "a_plan9.go", text: "package p" },
      Source { name: "tagged.go", text: "//go:build !plan9\n\npackage p" },
      Source { name: "old.go", text: "// +build !plan9\n\npackage p" },
      Source { name: "ignored.go", text: "//go:build ignore\n\npackage main" },
      Source { name: "cgo.go", text: "package p\nimport \"C\"" },
      Source { name: "fast.s", text: "TEXT ·fast(SB),0,$0" },
    ],
    [],
  )

  expect package.files.map(file => "{file.source.name}:{file.build_conditions.join(",")}")
    == ["a.go:", "a_test.go:go test", "tagged.go:!plan9", "old.go:+build in old.go"]
}

test "each import that needs export data is listed once" {
  sources = [
    Source { name: "a.go", text: `package p; import ("time"; "unsafe"; f "fmt")` },
    Source { name: "a_test.go", text: `package p; import ("testing"; "time")` },
    Source { name: "a_plan9.go", text: `package p; import "syscall"` },
  ]

  expect Golang.import_paths(sources) == ["fmt", "testing", "time"]
}

// Writes each call with the variables that it passes, and `?` for any other argument.
fn describe_calls(package: Package) -> List<Text> {
  package.calls.map(call => {
    names = call.arguments.map(argument => {
      if argument.variable is some(id) { copy package.variables[id].name } else { "?" }
    })

    "{package.functions[call.callee].name}({names.join(" ")})"
  })
}

test "calls are matched with their functions, and arguments with their variables" {
  package = inspect(`
    type Box[T any] struct{ size int }
    func (b *Box[T]) put(a, c int) {}
    func pick[T any](x T, rest ...int) int { return 0 }
    var global = pick(1)
    func run(a int, box Box[string], more []int, pick2 func(int)) {
      local := 1
      box.put((a), local)
      pick[int](a+1, global, box.size)
      pick(a, more...)
      pick2(a)
    }
    `)

  expect describe_calls(package) == ["pick(?)", "Box.put(a local)", "pick(? ? ?)", "pick(a ?)"]
}

test "a variable's uses leave out others of the same name" {
  package = inspect(`func f(a int) { _ = struct{ a int }{a: a}.a; { a := a; _ = a } }`)
  expect package.variables[0].uses.size == 2
}

test "some parameters can't become fields" {
  package = inspect(`
    func same[T any](x T) T { return x }
    func unnamed(int, string) {}
    func f[T any](plain, _, reused int, generic []T, inferred func(int) int, rest ...int) {
      reused, other := 1, 2
      f[T](plain, other, reused, generic, same)
    }
    `)

  fields =
    package.functions.flat_map(function => function.parameters.filter(it => it.obstacle is none))
  expect fields.map(field => package.variables[field.variable].name) == ["plain"]
  expect package.functions[2].parameters.filter_map(it => it.obstacle)
    == [:nameless, :redeclared, :generic, :given_generic, :variadic]
}

// The obstacle of f's parameter, if this is f's body.
fn obstacle_after(body: Str) -> Obstacle? {
  package = inspect("func f(h func(int) int) \{ {body} }; func same[T any](x T) T \{ return x }")
  package.functions[0].parameters[0].obstacle
}

// Where a parameter has two obstacles, only one is reported.
test obstacle_after {
  `func() { h = nil }(); _ = &h` => :addressed
  `_ = &h; func() { h = nil }()` => :addressed
  "_ = &h; h, n := h, 1; _ = n"  => :redeclared
  "h, n := h, 1; _, _ = n, &h"   => :redeclared
  "_ = &h; f(same)"              => :given_generic
  "f(same); _ = &h"              => :given_generic
  "f(same); h, n := h, 1; _ = n" => :redeclared
  "h, n := h, 1; _ = n; f(same)" => :given_generic
}

// Each has a type that holds an IN, the way from an X of that type to it, and whether that's
// through a pointer.
const layers: List<(Text, Text, Bool)> = [
  ("= IN", "(X)", false),
  (`struct{ part IN }`, "X.part", false),
  ("[2]IN", "X[1]", false),
  ("= box[IN]", "X.item", false),
  ("= *IN", "(*X)", true),
  (`*struct{ part IN }`, "X.part", true),
  ("*[2]IN", "X[1]", true),
  ("[]IN", "X[1]", true),
  ("map[int]*IN", "(*X[1])", true),
]

const core = `
  package p
  type box[T any] struct{ item T }
  type core struct{ n int; row [2]int; list []int; text string; near; *far; sender }
  type near struct{ close int }
  type far struct{ distant int }
  type sender interface{ send() }
  func (*core) bump()   {}
  func (core) peek()    {}
  func (*near) nudge()  {}
  func (*far) signal()  {}

  `

// Puts a core in each pair of layers, and runs the statement on it. Just the parameters that hold
// their core themselves should have the obstacle, whatever other builds there are.
fn expect_obstacle(statement: Str, obstacle: Obstacle?) {
  var text: Text = core, expected = List<(Text, Obstacle?)>()
  for i, (inner, inner_way, is_inner_pointer) in layers {
    text.add("type inner{i} {inner.replace("IN", "core")}\n")
    for j, (outer, outer_way, is_outer_pointer) in layers {
      place = inner_way.replace("X", outer_way.replace("X", "v"))
      text.add("type outer{i}_{j} {outer.replace("IN", "inner{i}")}\n")
      text.add("func f{i}_{j}(v outer{i}_{j}) \{ {statement.replace("X", place)} }\n")
      expected.push(
        ("f{i}_{j}", if is_inner_pointer or is_outer_pointer { none } else { obstacle })
      )
    }
  }

  neighbor = Source { name: each("b.go", "b_plan9.go"), text: "package p" }
  package = Golang.inspect([Source { name: "a.go", text }, neighbor], [])
  for index, function in package.functions.last_items(expected.size) {
    expect (copy function.name, function.parameters[0].obstacle) == expected[index]
  }
}

test "a parameter can't be a field just if an address in it is taken, however deep" {
  statement = each(
    "_ = &X",
    "_ = &X.n",
    "_ = &(X.row)[1]",
    "_ = &X.list",
    "_ = &X.close",
    "_ = &X.far",
    "_ = X.row[1:]",
    "X.bump()",
    "_ = X.bump",
    "(*core).bump(&X)",
    "defer X.nudge()",
    `go func() { X.near.nudge() }()`,
  )

  expect_obstacle(statement, :addressed)
}

test "a parameter can't be a field just if a closure assigns to a place in it, however deep" {
  assignment = each(
    `X = core{}`,
    "_, (X.n) = 1, 2",
    "X.row[1] += 2",
    "X.close--",
    "X.list = nil",
    `for X.n = range 2 {}`,
    `for _, X.text = range []string{} {}`,
    `select { case X.n = <-make(chan int): }`,
  )

  closure = each(`_ = func() { $ }`, `defer func() { go func() { $ }() }()`)
  expect_obstacle(closure.replace("$", assignment), :captured)
}

test "a parameter can be a field if it's only read or assigned, or the address is behind a pointer" {
  statement = each(
    "_ = X",
    "X.n++",
    "X, X.row[1] = X, 1",
    `for X.n = range X.row {}`,
    "_, _ = X.list[1:], X.text[1:]",
    "_, _ = &X.list[1], &X.distant",
    "_ = &[]core\{X}",
    "X.peek(); X.signal(); X.send()",
    `_ = func() { X.peek(); _ = X.row[1] }`,
    `{ v := X; v.bump() }`,
    `_ = func() { X.list[1], X.distant = 1, 2 }`,
    `_ = func() { v, n := X, 1; v.n = n }`,
    `_ = func() {}; X.n = func() int { return X.n }()`,
    `for range func(func() bool) {} { X.n++ }`,
  )

  expect_obstacle(statement, none)
}

// The obstacles of a T and of a pointer to one, in a function that runs the statement on each.
fn obstacles_beside(common: Str, statement: Str, others: [Source]) -> List<Obstacle?> {
  body = "{statement.replace("X", "v")}; {statement.replace("X", "(*p)")}"
  own = Source { name: "a.go", text: "package p; func f(v T, p *T) \{ {body} }; {common}" }
  Golang.inspect([own] + others, []).functions[0].parameters.map(it => it.obstacle)
}

test "a parameter can't be a field if another platform takes an address in it" {
  (common, here, elsewhere, statement) = each(
    ("type T int", `func (T) m() {}`, `func (*T) m() {}`, "X.m()"),
    (`type T struct{ E }; type E int; func (E) m() {}`, "", `func (*T) m() {}`, "X.m()"),
    (`type T struct{ E }; type E int; func (*E) m() {}`, `func (T) m() {}`, "", "X.m()"),
    ("", "type T []int", "type T [2]int", "_ = X[:]"),
    ("type T U", "type U []int", "type U [2]int", "_ = &X[0]"),
    ("type T = [1]U", "type U = []int", "type U = [2]int", "_ = X[0][:]"),
    ("", `type T *struct{ n int }`, `type T struct{ n int }`, "_ = &X.n"),
    ("", `type T struct{ row *[2]int }`, `type T struct{ row [2]int }`, "_ = X.row[:]"),
    (`type T struct{ U }; type E struct{ n int }`, `type U struct{ *E }`, "type U = E", "_ = &X.n"),
  )

  expect obstacles_beside(common, statement, two_builds("p", here, elsewhere)) == [:addressed, none]
}

test "a parameter can be a field if no platform takes an address in it" {
  (common, here, elsewhere, statement) = each(
    ("type T int", `func (T) m() {}`, `func (T) m() {}`, "X.m()"),
    ("", "type T []int", "var _ T", "_ = X[:]"),
    ("", `type T interface{ m() }`, `type U int; func (*U) m() {}; var _ T`, "X.m()"),
    (`type T struct{ U; text string }`, "type U int", "type U int8", "_ = X.text[1:]"),
    (`type T struct{ E }; type E int; func (E) m() {}`, "", `func init() { T{}.m() }`, "X.m()"),
    ("", "type T []int", "func (", "_ = X[:]"),
  )

  expect obstacles_beside(common, statement, two_builds("p", here, elsewhere)) == [none, none]
}

test "a parameter can't be a field if a closure assigns to a part of it on another platform" {
  builds = two_builds("p", "type T []int", "type T [2]int")
  expect obstacles_beside("", `func() { X[0]++ }()`, builds) == [:captured, none]
}

test "a test's stub doesn't hide that a parameter's address is taken" {
  stub = Source { name: "a_test.go", text: `package p; func (T) m() {}` }
  expect obstacles_beside(`type T struct{ E }; type E int; func (*E) m() {}`, "X.m()", [stub])
    == [:addressed, none]
}

test "an obstacle that shows with the tests is reported ahead of one that only shows without" {
  stub = Source { name: "a_test.go", text: `package p; func (T) m() {}` }
  common = `type T struct{ E }; type E int; func (*E) m() {}`
  expect obstacles_beside(common, `X.m(); func() { X.E++ }()`, [stub]) == [:captured, none]
}

test "a test's variable doesn't join two types that differ without the tests" {
  package = Golang.inspect(
    [
      Source { name: "a_test.go", text: `package p; type uintptr = int; func check(n int) {}` },
      Source { name: "b.go", text: `package p; func f(wide uintptr, narrow int) {}` },
    ],
    [],
  )

  expect package.variables.map(variable => variable.type_id) == [0, 0, 1]
}

// The effect of passing `argument`, in a function that also has `statement`.
fn effect_of(statement: Str, argument: Str) -> Effect {
  declarations = `
    type T struct{ n int; row [2]int }
    func (t *T) bump() int { t.n++; return t.n }
    func (t T) peek() int { return t.n }
    var global int
    func sink(any) {}
    func f(n int, t T, p *T, xs []int, c chan int, e struct{ *T }) (result int) {
    `

  inspect("{declarations} sink({argument})\n{statement}\nreturn }").calls[0].arguments[0].effect
}

test effect_of {
  "", "nil"                     => :inert
  "", "-n + 2*t.n"              => :inert
  "", "len(t.row)"              => :inert
  "", `func() { p.bump() }`     => :inert
  "", "global"                  => :reads
  "", "result"                  => :reads
  "", "p.n"                     => :reads
  "", "xs[0]"                   => :reads
  "", "1 / n"                   => :reads
  "", "int64(len(c))"           => :reads
  "", "t.peek"                  => :reads
  "", "t.peek()"                => :acts
  "", "<-c"                     => :acts
  "", "append(xs, 1)"           => :acts
  "", `[]T{{n: 1 + p.bump()}}`  => :acts
  "n = 1", "n"                  => :reads
  "n, m := 1, 2; _ = m", "n"    => :reads
  `defer func() { n++ }()`, "n" => :reads
  `for n = range xs {}`, "n"    => :reads
  "_ = &(t.row[0])", "t"        => :reads
  "_ = t.row[:]", "t"           => :reads
  "t.bump()", "t"               => :reads
  "t.peek()", "t"               => :inert
  "p.n = p.bump()", "p"         => :inert
  "e.n = 1", "e"                => :reads
  "xs[0] = 1", "xs"             => :inert
}

fn pin_of_book(sources: [Source]) -> Pin? {
  package = Golang.inspect(sources, [])
  function = package.functions.first_where(it => it.name.lower_ascii().ends_with("book"))
    else panic("each sample declares book")

  function.pin
}

// The pin of a method `book`, in a package that also has these declarations.
fn method_pin(declarations: Str) -> Pin? {
  studio = `package p; type S struct{}; func (S) book(a, b int) {}`
  pin_of_book([Source { name: "a.go", text: "{studio}; {declarations}" }])
}

test method_pin {
  `func f(s *S) { s.book(1, 2); defer (s.book)(1, 2) }`   => none
  `type I interface{ book(a, b int) }`                    => :satisfies_interface
  `type I interface{ book(a, b string) }`                 => none
  `type I interface{ book(a, b int); other() }`           => :satisfies_interface
  `type I[T any] interface{ book(a, b T) }`               => :satisfies_interface
  `func f(x any) { _ = x.(interface{ book(int, int) }) }` => :satisfies_interface
  `func f[T interface{ book(int, int) }](x T) {}`         => :satisfies_interface
  `var f = S{}.book`                                      => :used_as_value
  `type W struct{ S }; var f = W.book`                    => :used_as_value
  `func f() { S.book(S{}, 1, 2) }`                        => :used_as_value
  `func two() (a, b int) { S{}.book(two()); return }`     => :given_results
}

// The pin of a function `book`, in a folder that also has this file.
fn function_pin(name: Str, text: Str) -> Pin? {
  own = Source { name: "a.go", text: `package p; func book(a, b int) {}` }
  pin_of_book([own, Source { name, text }])
}

test function_pin {
  "b.go", "package p; var f = book"                            => :used_as_value
  "b_test.go", "package p; var f = book"                       => :used_as_value
  "b_test.go", "package p_test; var book int"                  => none
  "b_plan9.go", "package p; var f = book"                      => :named_outside
  "b_plan9.go", "package p // book"                            => none
  "b.s", "CALL ·book(SB)"                                      => :named_outside
  "b.go", "package p\nimport _ \"unsafe\"\n//go:linkname book" => :linked
  "b.go", "package p\n//go:linkname other example.com/p.book"  => :linked
  "b_test.go", "package p_test\n//go:linkname other p.book"    => :linked
  "b_plan9.go", "package p\n//go:linkname book"                => :linked
  "b.go", "// Code generated by x. DO NOT EDIT.\npackage p; func f() \{ book(1, 2) }" => :generated
}

// The pin of the only function in a file.
fn own_pin(text: Str) -> Pin? { pin_of_book([Source { name: "a.go", text }]) }

test own_pin {
  `package p; func Book(a, b int) {}`                            => :exported
  `package main; func Book(a, b int) {}; func main() { return }` => none
  `package main; func Book(a, b int) {}; func main() {}`         => :exported
  `package main; func Book(a, b int) {}`                         => :exported  // It's a plugin.
  `package p; type S int; func (S) Book(a, b int) {}`            => :reflected
  `package p; func book[T any](a, b T) {}; var f = book[int]`    => :used_as_value
  `package p; type S[T any] int; func (S[T]) book() {}; var f = S[int](0).book` => :used_as_value
  "package p; func book(a, b int)"                               => :linked
  "package p\n//go:wasmexport book\nfunc book(a, b int32) \{}"   => :linked
  "package p\n//go:noinline\nfunc book(a, b int) \{}"            => none
  "package p\n//go:nosplit\n\nfunc book(a, b int) \{}"           => :linked
  "package p\n//go:linkname now\n\nfunc book(a, b int) \{}"      => none
}

// The pin of a function `min` in a file with this name and constraint, if a.go has this code.
fn pin_of_min(name: Str, constraint: Str, elsewhere: Str) -> Pin? {
  own = "{constraint}\n\npackage p; func min(a, b int) int \{ return min(b, a) }"
  sources = [Source { name, text: own }, Source { name: "a.go", text: "package p; {elsewhere}" }]
  Golang.inspect(sources, []).functions[0].pin
}

test pin_of_min {
  "b.go", "", "var _ = min(1, 2)"                  => none
  "b.go", "//go:build !plan9", "var _ = min(1, 2)" => :hidden
  "b.go", "//go:build !plan9", ""                  => none
  "b_test.go", "", "var _ = min(1, 2)"             => :hidden
  "b_test.go", "", "var _, _ = min(1, 2), min"     => :used_as_value
  "b_test.go", "", ""                              => none
}

// The pin of a method `book`, beside a field of that name, if a platform's file has this code.
fn pin_beside_field(here: Str, statement: Str) -> Pin? {
  common = `type S struct{}; func (S) book(a, b int) {}; type F struct{ book func(a, b int) }`
  own = Source { name: "a.go", text: "package p; {common}; func f() \{ {statement} }" }
  pin_of_book([own] + two_builds("p", here, `type T int; var s int; func open() {}`))
}

test pin_beside_field {
  "", `S{}.book(1, 2); F{}.book(1, 2)`                         => none
  `func use(S, F) {}`, `S{}.book(1, 2); F{}.book(1, 2)`        => none
  "var only S", "only.book(1, 2)"                              => none
  "type T = S", `T{}.book(1, 2)`                               => :hidden
  "type T = F", `T{}.book(1, 2)`                               => :hidden
  `type T struct{ S }`, `T{}.book(1, 2)`                       => :hidden
  `type T struct{ s *S }`, `T{}.s.book(1, 2)`                  => :hidden
  "var s S", "s.book(1, 2)"                                    => :hidden
  `func open() (s *S) { return }`, "s := open(); s.book(1, 2)" => :hidden
}

test "a test's methods and helpers pin nothing unless they hide a name that's used" {
  real = `
    package p
    type mailer struct{}
    func (mailer) send(a, b int) {}
    func (mailer) post(a, b int) {}
    type studio struct{ mailer }
    func f(s studio) { s.post(1, 2); s.mailer.send(1, 2) }
    `

  stub = each(`func (studio) send(a, b int) {}`, `func max(a, b int) {}`, `type any = interface{}`)
  package = Golang.inspect(
    [Source { name: "a.go", text: real }, Source { name: "a_test.go", text: "package p; {stub}" }],
    [],
  )

  expect package.functions.all(function => function.pin is none)
}

// Tidies a file beside one that uses unsafe, the one package that needs no export data.
fn tidied(text: Str, neighbor: Str) -> Text {
  uses_unsafe = Source { name: neighbor, text: `package p; import "unsafe"; var _ unsafe.Pointer` }
  file = Source { name: "a.go", text }
  Golang.tidy([file], [file, uses_unsafe], [])[0].text
}

test tidied {
  `package p; import "unsafe"; var x=1`, "b.go"                         => "package p\n\nvar x = 1\n"
  `package p; import (u "unsafe"; . "unsafe")`, "b.go"                  => "package p\n"
  `package p; import (u "unsafe"; v "unsafe"); var _ v.Pointer`, "b.go" => "package p\n\nimport (\n\tv \"unsafe\"\n)\n\nvar _ v.Pointer\n"
  `package p; import u "unsafe"`, "b_test.go"                           => "package p\n\nimport _ \"unsafe\"\n"
}

test "an import that a directive needs is kept" {
  text = "package p\nimport \"unsafe\"\n//go:linkname now runtime.nanotime\nfunc now() int64"
  expect tidied(text, "b.go").contains(`import _ "unsafe"`)
}

test "an import is dropped without cutting a comment in two" {
  expect tidied("package p\nimport \"unsafe\" /* one\ntwo */", "b.go").contains("two */")
}

test "whatever comments are around an unused import, it's dropped and the others stay" {
  before = each("", "// a\n", "/* a */ ", "/* a\nb */ ")
  after = each("", " // c", " /* c */", " /* c\nd */", " /* c */ // d")
  imports = each(
    "{before}import u \"unsafe\"{after}\nimport v \"unsafe\"",
    "import (\n{before}u \"unsafe\"{after}\nv \"unsafe\"\n)",
    "import (v \"unsafe\"\n{before}u \"unsafe\"{after}\n)",
    "import v \"unsafe\"\n{before}import (\nu \"unsafe\"\n){after}",
  )

  text = tidied("package p\n{imports}\nvar _ v.Pointer", "b.go")
  expect text.count(`"unsafe"`) == 1 and text.contains(`v "unsafe"`)
}

test "a revision that doesn't type-check is refused" {
  expect tidied("package p; var x = y", "b.go") fails InvalidPackage {
    message: "a.go:3:9: undefined: y",
  }
}

test "a revision that needs a test's file is refused, unless the original did too" {
  stub = Source { name: "a_test.go", text: `package p; func min(a int, b string) int { return a }` }
  revised = Source { name: "a.go", text: `package p; var x = min(1, "")` }
  original = Source { name: "a.go", text: `package p; var x = 1` }
  expect Golang.tidy([revised], [original, stub], []) fails InvalidPackage { .. }
  expect Golang.tidy([revised], [revised, stub], []).size == 1
}

test "a package may compile only with its tests, or only without them" {
  real = Source { name: "a.go", text: "package p; var x = 1" }
  expect Golang.compiles_without_tests([real, Source { name: "a_test.go", text: "wrong" }], [])

  needy = Source { name: "a.go", text: "package p; var x = y" }
  helper = Source { name: "a_test.go", text: "package p; var y = 1" }
  expect not Golang.compiles_without_tests([needy, helper], [])
}

// The pin of an exported method in a program that runs this statement.
fn exported_method_pin(statement: Str) -> Pin? {
  declarations = `
    package main
    type S struct{}
    func (*S) Book(a, b int) {}
    type Desk struct{ studio *S; note any }
    func open() (*S, error) { return &S{}, nil }
    func show(n int, values ...any) {}
    func keep[T any](T) {}
    func main() { return }
    `

  own_pin("{declarations}\nfunc run(s *S) \{ {statement} }")
}

test exported_method_pin {
  `s, err := open(); show(1, err, len([2]S{})); _ = s` => none
  `_ = []*Desk{{s, 1}, {studio: s, note: 2}}; _ = map[*S]any{s: 1}[s]` => none
  `show(1, 2, s)`                                 => :reflected
  `show(1, []Desk{})`                             => :reflected
  `show(1, open)`                                 => :reflected
  `panic(s)`                                      => :reflected
  `_ = any(s)`                                    => :reflected
  `var _ any = s`                                 => :reflected
  `var x any; x, _ = open(); _ = x`               => :reflected
  `_ = func() (any, error) { return open() }`     => :reflected
  `_ = []*Desk{{nil, s}}`                         => :reflected
  `_ = Desk{note: s}`                             => :reflected
  `_ = map[any]int{s: 1}`                         => :reflected
  `map[any]int{}[s] = 1`                          => :reflected
  `_ = append([]any{}, s)`                        => :reflected
  `make(chan any) <- s`                           => :reflected
  `var x any; for _, x = range []*S{s} {}; _ = x` => :reflected
  `keep(s)`                                       => :reflected
}

test "a file that isn't checked might put any type in an interface" {
  (name, text) = each(("a_plan9.go", "package main"), ("a_test.go", "package main_test"))
  program = `package main; type S int; func (S) Book() {}; func main() { return }`
  expect pin_of_book([Source { name: "a.go", text: program }, Source { name, text }]) == :reflected
}

fn classified(text: Str) -> (Bool, Bool, Bool) {
  word = Golang.classify(text)
  (word.is_name, word.is_built_in, word.is_exported)
}

test classified {
  "shoot2" => (true, false, false)
  "Été"    => (true, false, true)
  "日付"   => (true, false, false)
  "error"  => (true, true, false)
  "iota"   => (true, true, false)
  "type"   => (false, false, false)
  "2nd"    => (false, false, false)
  "a-b"    => (false, false, false)
}

test "formatting doesn't give a file another version of Go" {
  expect tidied("// +build go1.18\n\npackage p", "b.go") == "// +build go1.18\n\npackage p\n"
}

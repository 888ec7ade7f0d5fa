// These tests call the real Go code, in its sandbox.
import ./samples { inspect }

test "files are sorted by the builds that they're in" {
  package = Golang.inspect(
    [
      Source { name: "a.go", text: "package p" },
      Source { name: "a_test.go", text: "package p" },
      Source { name: "external_test.go", text: "package p_test" },
      Source { name: "a_plan9.go", text: "package p" },
      Source { name: "tagged.go", text: "//go:build !plan9\n\npackage p" },
      Source { name: "ignored.go", text: "//go:build ignore\n\npackage main" },
      Source { name: "cgo.go", text: "package p\nimport \"C\"" },
      Source { name: "fast.s", text: "TEXT ·fast(SB),0,$0" },
    ],
    [],
  )

  expect package.files.map(file => "{file.source.name}:{file.build_scope}")
    == ["a.go:", "a_test.go:tests", "tagged.go:tagged.go"]
}

test "each import that needs export data is listed once" {
  sources = [
    Source { name: "a.go", text: `package p; import ("time"; "unsafe"; f "fmt")` },
    Source { name: "a_test.go", text: `package p; import ("testing"; "time")` },
    Source { name: "a_plan9.go", text: `package p; import "syscall"` },
  ]

  expect Golang.import_paths(sources) == ["fmt", "testing", "time"]
}

// Writes each call with the variables that it passes, and `?` for any other argument.
fn describe_calls(package: Package) -> List<Text> {
  package.calls.map(call => {
    names = call.arguments.map(argument => {
      if argument.variable is some(id) { copy package.variables[id].name } else { "?" }
    })

    "{package.functions[call.callee].name}({names.join(" ")})"
  })
}

test "calls are matched with their functions, and arguments with their variables" {
  package = inspect(`
    type Box[T any] struct{ size int }
    func (b *Box[T]) put(a, c int) {}
    func pick[T any](x T, rest ...int) int { return 0 }
    var global = pick(1)
    func run(a int, box Box[string], more []int, pick2 func(int)) {
      local := 1
      box.put((a), local)
      pick[int](a+1, global, box.size)
      pick(a, more...)
      pick2(a)
    }
    `)

  expect describe_calls(package) == ["pick(?)", "Box.put(a local)", "pick(? ? ?)", "pick(a ?)"]
}

test "a variable's uses leave out others of the same name" {
  package = inspect(`func f(a int) { _ = struct{ a int }{a: a}.a; { a := a; _ = a } }`)
  expect package.variables[0].uses.size == 2
}

test "some parameters can't become fields" {
  package = inspect(`
    func same[T any](x T) T { return x }
    func unnamed(int, string) {}
    func f[T any](plain, _, reused int, generic []T, inferred func(int) int, rest ...int) {
      reused, other := 1, 2
      f[T](plain, other, reused, generic, same)
    }
    `)

  fields = package.functions.flat_map(function => function.parameters.filter(it => it.can_be_field))
  expect fields.map(field => package.variables[field.variable].name) == ["plain"]
}

// The effect of passing `argument`, in a function that also has `statement`.
fn effect_of(statement: Str, argument: Str) -> Effect {
  declarations = `
    type T struct{ n int; row [2]int }
    func (t *T) bump() int { t.n++; return t.n }
    func (t T) peek() int { return t.n }
    var global int
    func sink(any) {}
    func f(n int, t T, p *T, xs []int, c chan int) (result int) {
    `

  inspect("{declarations} sink({argument})\n{statement}\nreturn }").calls[0].arguments[0].effect
}

test effect_of {
  "", "nil"                     => :inert
  "", "-n + 2*t.n"              => :inert
  "", "len(t.row)"              => :inert
  "", `func() { p.bump() }`     => :inert
  "", "global"                  => :reads
  "", "result"                  => :reads
  "", "p.n"                     => :reads
  "", "xs[0]"                   => :reads
  "", "1 / n"                   => :reads
  "", "int64(len(c))"           => :reads
  "", "t.peek"                  => :reads
  "", "t.peek()"                => :acts
  "", "<-c"                     => :acts
  "", "append(xs, 1)"           => :acts
  "", `[]T{{n: 1 + p.bump()}}`  => :acts
  "n = 1", "n"                  => :reads
  "n, m := 1, 2; _ = m", "n"    => :reads
  `defer func() { n++ }()`, "n" => :reads
  `for n = range xs {}`, "n"    => :reads
  "_ = &(t.row[0])", "t"        => :reads
  "_ = t.row[:]", "t"           => :reads
  "t.bump()", "t"               => :reads
  "t.peek()", "t"               => :inert
  "p.n = p.bump()", "p"         => :inert
  "xs[0] = 1", "xs"             => :inert
}

import random { Rng }
import ./drawn_packages
import ./golang { Golang, Source }
import ./plain_search { Line, Struct, Taken, Verdict }
import ./report
import ./rewrite
import ./samples { after_revision }

const library = `
  package p

  type Studio struct{}
  type row []int
  var n chan int

  func (*Studio) book(date string, start, end int) {}
  func quote(day string, from, until int) {}
  func line(x1, y1, x2, y2 int) {}
  func odd[T any](a, _ int, b T, c row, d []int, rest ...int) {}
  func busy(a, x, b int) { busy(<-n, <-n, <-n) }
  func held(a, b int) { _ = held }
  func Open(a, b int) {}
  func Held(a, b int) { _ = Held }

  // (b, d) has no place until (a, c) has taken c out from between them.
  func locked(a, b, c, x, d int) { locked(0, 0, <-n, 0, <-n); locked(0, <-n, 0, <-n, 0) }

  // If (b, d, e) goes first, it takes b's place, and (a, c, f) then has none.
  func wide(a, b, x, c, d, e, f int) { wide(<-n, 0, 0, 0, <-n, 0, 0); wide(0, 0, <-n, <-n, 0, 0, 0) }

  // Alone, (a, b) fits at a and (x, y) at y. They don't fit together.
  func crowded(x, a, m, y, b int) { crowded(0, <-n, <-n, <-n, 0); crowded(<-n, 0, 0, 0, <-n) }
  `

// Gives the fault, or else each struct. A semicolon stands for a line break.
fn outcome(choices: Str) -> Text {
  var package = Golang.inspect(
    [
      Source { name: "a.go", text: library },
      Source { name: "b.go", text: "//go:build !plan9\n\npackage p; func tagged(a, b int) \{}" },
      Source { name: "c_test.go", text: `package p; func tested(a, b int) {}` },
      Source { name: "d_plan9.go", text: `package p; func abroad(a, b int) {}` },
      Source { name: "e_test.go", text: `package p_test; var external int // remark` },
      Source { name: "f.s", text: "DATA ·assembled(SB)/8, $0" },
    ],
    [],
  )

  package.unpin_exported()
  (chosen, styles) = make_plan(package, proposal.read(choices.replace(";", "\n"))) catch fault {
    return "{fault.line}: {fault.reason}"
  }

  List
    .filled_by(styles.size, id => {
      receivers = chosen.bundles[id].receivers.map(receiver => {
        parameters = receiver.parameters.map(variable => package.variables[variable].name)
        "{package.functions[receiver.function].name}({parameters.join(" ")})"
      })

      "{styles[id].type_name}({styles[id].fields.join(" ")}): {receivers.join(" ")}"
    })
    .join("; ")
}

test "choices are carried out whether or not their values travel together" {
  expect outcome("") == ""
  expect outcome(`s{to, _, at}; line(y2, x1, x2); Studio.book(end, ?, start); line(y1, x1, x1)`)
    == "s(to at): Studio.book(end start) line(y1 x1) line(y2 x2)"
  expect outcome(`s{a, b}; line(x1, y1); tested(a, b); t{c, d}; busy(a, x); line(x2, y2)`)
    == "t(c d): line(x2 y2) busy(a x); s(a b): line(x1 y1) tested(a b)"
}

// Gives the outcome of a struct whose third line is this one.
fn function_line(line: Str) -> Text { outcome("s\{a, b}; quote(from, until); {line}") }

test function_line {
  "line(x1 y1)"      => "3: expected a function, as in name(a, b) or Type.name(a, b)"
  "book(start, end)" => "3: there's no function book in this build"
  "abroad(a, b)"     => "3: there's no function abroad in this build"
  "line(x1, z)"      => "3: line has no parameter z"
  "line(x1)"         => "3: line lists 1 parameter, but s has 2 columns"
  "line(x1, y1, x2)" => "3: line lists 3 parameters, but s has 2 columns"
  "held(a, b)"       => "3: held keeps its signature: it's used as a value"
  "odd(a, _)"        => "3: odd's _ can't become a field: it has no name"
  "odd(a, b)"        => "3: odd's b can't become a field: its type has a type parameter"
  "odd(a, rest)"     => "3: odd's rest can't become a field: it's variadic"
  "line(x1, x1)"     => "3: line's x1 is already chosen, on line 3"
  "odd(a, c)"        => "3: odd's c (row) differs in type from quote's until (int)"
  "busy(a, b)"       => "3: busy has no place for s that keeps its arguments' side effects in order"
}

test "a function's line is judged by the lines above it" {
  expect outcome(`s{a, b}; line(x1, y1); busy(a, x); t{a, b}; quote(from, until); line(x2, y1)`)
    == "6: line's y1 is already chosen, on line 2"
  expect outcome(`s{_, a, b}; odd(_, a, c); odd(_, d, a); line(x1, y1, x2)`)
    == "3: odd's d ([]int) differs in type from odd's a (int)"

  (first, second) = each(("a, b", "x, y"), ("x, y", "a, b"))
  no_place = "5: crowded has no place for t that keeps its arguments' side effects in order"
  expect outcome(
    "s\{a, b}; crowded({first}); line(x1, y1); t\{a, b}; crowded({second}); tested(a, b)"
  ) == no_place
  expect outcome("t\{a, b}; crowded({first}); line(x1, y1); tested(a, b); crowded({second})")
    == no_place
}

test "a function's two lines are placed as declared, or else as written" {
  expect outcome(`s{a, b}; line(x1, y1); locked(b, d)`).starts_with("3: locked has no place")
  expect outcome(
    "s\{a, b}; line(x1, y1); {each("locked(a, c); locked(b, d)", "locked(b, d); locked(a, c)")}"
  ) == "s(a b): line(x1 y1) locked(a c) locked(b d)"

  expect outcome(`s{a, b, c}; wide(a, c, f); line(x1, y1, x2); wide(b, d, e)`)
    == "s(a b c): line(x1 y1 x2) wide(a c f) wide(b d e)"
  expect outcome(`s{a, b, c}; wide(b, d, e); line(x1, y1, x2); wide(a, c, f)`)
    .starts_with("4: wide has no place")
}

test "a struct needs two fields, two functions and a file" {
  expect outcome(each(`s{a, b`, "line(x1, y1)"))
    == `1: expected a struct, as in name{a, b} or name{a, b} as variable`
  expect outcome(`s{_, a}; line(x1, y1); quote(from, until)`) == "1: s needs at least two fields"
  expect outcome(each(`s{a, b}`, `s{a, b}; line(x1, y1); line(x2, y2)`))
    == "1: s needs at least two different functions"
  expect outcome(`s{a, b}; tagged(a, b); tested(a, b)`)
    == "1: no file can hold s: none of b.go, c_test.go is in every build that needs it"
  expect outcome(`s{a, b}; tagged(a, b); tested(a, b); line(x1, y1)`)
    == "s(a b): line(x1 y1) tagged(a b) tested(a b)"
}

// Gives the outcome of a struct with this line, which is the fourth.
fn struct_line(line: Str) -> Text {
  outcome("above\{a, b}; line(x1, y1); busy(a, x); {line}; line(x2, y2); quote(from, until)")
    .trim_prefix("above(a b): line(x1 y1) busy(a x); ")
}

test struct_line {
  `remark{len, line} as nil` => "remark(len line): quote(from until) line(x2 y2)"
  `été{été, _x} as above`    => "été(été _x): quote(from until) line(x2 y2)"
  `2nd{a, b}`                => "4: 2nd isn't a legal name for a struct"
  `range{a, b}`              => "4: range isn't a legal name for a struct"
  `_{a, b}`                  => "4: _ isn't a legal name for a struct"
  `init{a, b}`               => "4: init isn't a legal name for a struct"
  `s{a, type}`               => "4: type isn't a legal name for a field"
  `s{a, b} as go`            => "4: go isn't a legal name for a variable"
  `s{a, b} as _`             => "4: _ isn't a legal name for a variable"
  `s{a, a}`                  => "4: s has two fields named a"
  `error{a, b}`              => "4: error is built into Go, so the struct needs another name"
  `above{a, b}`              => "4: above is already a struct, on line 1"
  `*above{a, b}`             => "4: above is already a struct, on line 1"
  `*error{a, b}`             => "4: error is built into Go, so the struct needs another name"
  `*row{a, b}`               => "4: row is already a name in the package's source files"
  `s*{a, b}`                 => "4: s* isn't a legal name for a struct"
  `s{*a, b}`                 => "4: *a isn't a legal name for a field"
}

test "a struct can't have any name that's in any of the folder's files" {
  name = each("p", "Studio", "book", "until", "T", "tested", "abroad", "external", "assembled")
  expect struct_line("{name}\{a, b}") == "4: {name} is already a name in the package's source files"
}

test "the struct of a library's exported function is exported, with its fields" {
  expect outcome(`S{A, _, B}; line(x1, x2, y1); Open(a, _, b)`) == "S(A B): line(x1 y1) Open(a b)"
  expect outcome(`*S{A, B}; line(x1, y1); Open(a, b)`) == "S(A B): line(x1 y1) Open(a b)"
  expect outcome(each(`s{A, B}; line(x1, y1); Open(a, b)`, `*s{A, B}; line(x1, y1); Open(a, b)`))
    == "1: Open is exported, so s has to begin with a capital letter"
  expect outcome(`S{A, b}; line(x1 y1); Open(a, b)`)
    == "1: Open is exported, so b has to begin with a capital letter"
  expect outcome(`s{a, b}; line(x1, y1); Held(a, b)`)
    == "3: Held keeps its signature: it's used as a value"
}

fn line_at_fault(choices: Str) -> Int? { outcome(choices).cut(':').0.to_int() }

test line_at_fault {
  `s{a, b}; locked(b, d); busy(a, b)`                => 2
  `s{a, b}; busy(a, b); line(x1 y1); t{`             => 2
  `s{a, b}; line(x1, z); t{a, b`                     => 1
  `s{a, b}; line(x1, y1); t{a, b; busy(a, x)`        => 1
  `s{a, b}; tagged(a, z); tested(a, b)`              => 1
  `s{a, b}; tagged(a, b); tested(a, b); lin(x1, y1)` => 4
  `s{a, b}; tagged(a, b); tested(a, b); line(x1 y1)` => 4
}

fn draw_package(edit rng: Rng) -> List<Source> {
  if rng.below(2) == 0 { return [drawn_packages.draw_crowded(edit rng)] }
  has_side_effects = rng.below(2) == 0
  drawn_packages.draw(edit rng, has_side_effects)
}

// Shuffles the lines below each struct's.
fn shuffle_functions(edit rng: Rng, proposed: Str) -> Text {
  proposed.split_text("\n\n")
    .map(paragraph => {
      var lines = paragraph.lines()
      if lines.size > 2 { rng.shuffle(edit lines[2..]) }
      lines.join("\n")
    })
    .join("\n")
}

test "a proposal gives the files that the search does, in any order of each struct's functions" {
  set_time_limit(120s)
  var rng = random.new(8), reordered = 0, taken_twice = 0
  for _ in 0..2000 {
    sources = draw_package(edit rng)
    package = Golang.inspect(sources, [])
    found = plan.make(package, 2)
    found_styles = naming.name_structs(package, found.bundles)
    expected = rewrite.revise(package, found, found_styles)
    proposed = proposal.write(package, found.bundles, found_styles, expected.literals)
    for text in [proposed, shuffle_functions(edit rng, proposed)] {
      (chosen, styles) = make_plan(package, proposal.read(text))

      // The sources are here so that a failure prints them.
      expect (sources, text, rewrite.revise(package, chosen, styles)) == (sources, text, expected)
      expect report.structs(package, chosen.bundles, styles).lines()
        == report.structs(package, found.bundles, found_styles)
          .lines()
          .filter(line => not line.starts_with("  not by"))
    }

    if not found.bundles.map(bundle => bundle.order_chosen).is_sorted() { reordered += 1 }
    taken_twice += found.bundles.count(bundle => {
      Set.of(bundle.receivers.map(receiver => receiver.function)).size < bundle.receivers.size
    })
  }

  // The packages have to give both orders a chance to matter.
  expect reordered > 10 and taken_twice > 10
}

// Draws structs of any parameters, whatever the calls pass. Most lines keep clear of those above.
fn draw_choices(edit rng: Rng, package: Package) -> (Text, List<Struct>) {
  var text = "", structs = List<Struct>(), used = Set<VariableId>()
  for id in 0..=rng.below(3) {
    fields = List.filled_by(2 + rng.below(3) / 2, field => "field{field}")
    var lines = List<Line>()
    star = if rng.below(2) == 0 { "*" } else { "" }
    var paragraph = "{star}struct{id}\{{fields.join(", ")}} as {["a", "v0", "new"][rng.below(3)]}\n"
    for _ in 0..2 + rng.below(3) {
      function = package.functions[rng.below(package.functions.size)]
      var parameters = function.parameters
        .map(it => it.variable)
        .filter(it => not used.has(it) or rng.below(20) == 0)
      if parameters.size < fields.size { continue }
      rng.shuffle(edit parameters)
      parameters.truncate(fields.size)
      used.extend(parameters)
      paragraph.add(
        "{function.name}({parameters.map(it => package.variables[it].name).join(", ")})\n"
      )
      lines.push(Line { number: text.count("\n") + paragraph.count("\n"), parameters })
    }

    if lines.is_empty() { continue }
    text.add(paragraph)
    structs.push(lines)
  }

  (text, structs)
}

fn taken_in(chosen: Plan) -> Set<Taken> {
  Set.of(plan.as_picks(chosen).flat_map(it => copy it.receivers))
}

// For each function, the names of its plain parameters and the types of its structs, sorted. A
// pointer's type has its star, as the struct's line does.
fn parameters_in(package: Package) -> List<List<Text>> {
  package.functions.map(
    function => function.parameters
      .map(parameter => {
        written = package.files[function.file].source.text[
          parameter.type_span.start..parameter.type_span.end
        ]
        if written.trim_prefix("*").starts_with("struct") {
          copy written
        } else {
          copy package.variables[parameter.variable].name
        }
      })
      .sorted()
  )
}

fn parameters_after(package: Package, structs: [Struct], text: Str) -> List<List<Text>> {
  var expected = parameters_in(package)
  for lines in structs {
    (name, _) = text.lines()[lines[0].number - 2].cut('{')
    for line in lines {
      variables = line.parameters.map(id => package.variables[id])
      edit own = expected[variables[0].function]
      own.retain(it => variables.all(variable => variable.name != it))
      own.push(name)
      own.sort()
    }
  }

  expected
}

test "drawn choices are refused where a plain check refuses them, or else carried out whole" {
  set_time_limit(120s)
  var rng = random.new(9), made = 0, crowded = 0
  for _ in 0..3000 {
    sources = draw_package(edit rng)
    package = Golang.inspect(sources, [])
    (text, structs) = draw_choices(edit rng, package)

    // The sources are here so that a failure prints them.
    expected = (sources, text, plain_search.judge(package, structs))
    (chosen, styles) = make_plan(package, proposal.read(text)) catch fault {
      expect (sources, text, Verdict.refused(fault.line)) == expected
      if fault.reason.contains("has no place") { crowded += 1 }
      continue
    }

    expect (sources, text, Verdict.made(taken_in(chosen))) == expected

    after = after_revision(sources, rewrite.revise(package, chosen, styles).sources)
    expect (sources, text, parameters_in(Golang.inspect(after, [])))
      == (sources, text, parameters_after(package, structs, text))
    made += structs.size
  }

  expect made > 500 and crowded > 100
}

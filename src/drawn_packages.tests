// Draws small Go packages in which many groups overlap.
import random { Rng }
import ./golang { Source }

const names: List<Text> = ["a", "b", "c", "d", "e", "f"]

// A row and a []int can be passed for each other, but their types aren't identical.
const prelude = `
  package p
  type row []int
  var global []int
  func tick() []int { return nil }

  `

pub fn draw(edit rng: Rng, has_side_effects: Bool) -> List<Source> {
  functions = List.filled_by(3 + rng.below(5), _ => {
    var parameters = names.filter(_ => rng.below(4) > 0)
    if rng.below(2) == 0 { rng.shuffle(edit parameters) }
    parameters
  })

  var sources: List<Source> = [
    Source { name: "a.go", text: prelude },
    Source { name: "b.go", text: "//go:build !plan9\n\npackage p\n" },
    Source { name: "c_test.go", text: "package p\n" },
    Source { name: "d_test.go", text: "//go:build !plan9\n\npackage p\n" },
  ]

  file_count = if rng.below(4) == 0 { sources.size } else { 1 }
  for id, parameters in functions {
    locals = names.filter(name => not parameters.has(name))
    var body = locals.map(name => "var {name} []int; _ = {name}")
    for _ in 0..rng.below(4) { body.push(draw_call(edit rng, functions, has_side_effects)) }
    match rng.below(16) {
      0 => body.push("_ = f{id}")                                     // This pins the function.
      1 => body.push("{draw_name(edit rng)}, x := global, 0; _ = x")  // That can't be a field.
      else => {}
    }

    declared =
      parameters.map(name => if rng.below(16) == 0 { "{name} row" } else { "{name} []int" })
    sources[rng.below(file_count)].text.add(
      "func f{id}({declared.join(", ")}) \{ {body.join("; ")} }\n"
    )
  }

  sources
}

fn draw_call(edit rng: Rng, functions: [List<Text>], has_side_effects: Bool) -> Text {
  callee = rng.below(functions.size)
  is_busy = has_side_effects and rng.below(3) == 0
  arguments = functions[callee].map(name => match rng.below(8) {
    0 => "nil"
    1 => draw_name(edit rng)
    2..=5 if is_busy => "tick()"
    6 if is_busy => "global"
    else => copy name
  })

  "f{callee}({arguments.join(", ")})"
}

fn draw_name(edit rng: Rng) -> Text { names[rng.below(names.size)] }

// Draws a few functions that are about wide enough to reach the search's limit.
pub fn draw_wide(edit rng: Rng) -> Source {
  passed = List.filled_by(8 + rng.below(4), number => "v{number}")
  functions = List.filled_by(2 + rng.below(2), _ => {
    var parameters = copy passed
    for number in 0..rng.below(3) { parameters.insert(rng.below(parameters.size), "x{number}") }
    parameters
  })

  var text: Text = prelude
  for id, parameters in functions {
    var body = List<Text>()
    for _ in 0..=rng.below(3) {
      callee = rng.below(functions.size)
      is_busy = rng.below(3) == 0
      arguments = functions[callee].map(name => {
        if is_busy {
          "tick()"
        } else if passed.has(name) and rng.below(12) > 0 {
          copy name
        } else {
          "nil"
        }
      })

      body.push("f{callee}({arguments.join(", ")})")
    }

    text.add("func f{id}({parameters.join(", ")} []int) \{ {body.join("; ")} }\n")
  }

  Source { name: "a.go", text }
}

// Draws wide functions that hand pairs of their parameters to narrow ones. So one function takes
// several structs, or one twice, and side effects make the place of each depend on the others.
pub fn draw_crowded(edit rng: Rng) -> Source {
  parameters = List.filled_by(8, number => "v{number}")
  var text: Text = prelude
  for id in 0..3 { text.add("func pair{id}(a, b []int) \{}\n") }
  for id in 0..2 {
    var order = copy parameters, body = List<Text>()
    rng.shuffle(edit order)
    for pair in order.chunks(2) {
      call = "pair{rng.below(3)}({pair.join(", ")})"
      for _ in 0..=rng.below(3) { body.push(call) }
    }

    for _ in 0..rng.below(4) {
      body.push(
        "f{id}({parameters.map(_ => if rng.below(3) == 0 { "tick()" } else { "nil" }).join(", ")})"
      )
    }

    text.add("func f{id}({parameters.join(", ")} []int) \{ {body.join("; ")} }\n")
  }

  Source { name: "a.go", text }
}

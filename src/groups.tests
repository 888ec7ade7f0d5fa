import ./samples { inspect }
import ./signature

// Writes each group as its carriers, such as "f(a b) g(x y)".
fn groups_in(declarations: Str, min_size: GroupSize = 2) -> List<Text> {
  package = inspect(declarations)
  var search = Search(package, signature.all_of(package), min_size), found = List<Group>()
  while search.next() is some(group) { found.push(group) }

  found.map(group => {
    group.carriers
      .map(carrier => {
        function = package.functions[package.variables[carrier[0]].function]
        "{function.name}({carrier.map(id => package.variables[id].name).join(" ")})"
      })
      .sorted()
      .join(" ")
  })
}

test "values are followed under other names and in other orders" {
  expect groups_in(`
    func main() { when, place := 1, "hall"; book(when, place) }
    func book(date int, venue string) { quote(venue, 5, date) }
    func quote(where string, rate, day int) {}
    `)
    == ["book(date venue) main(when place) quote(day where)"]
}

test "a part of a group that travels further is a group too" {
  declarations = `
    func f(a, b, c, d int) { g(a, b, c); h(b, c, d) }
    func g(a, b, c int) {}
    func h(b, c, d int) {}
    `

  wide: List<Text> = ["f(a b c) g(a b c)", "f(b c d) h(b c d)"]
  expect groups_in(declarations) == wide + ["f(b c) g(b c) h(b c)"]
  expect groups_in(declarations, min_size: 3) == wide
}

test "a value isn't followed through a conversion, a sum, a repeat or a pinned function" {
  expect groups_in(`
    func f(a, b int) { boxed(a, b); g(a, b+1); g(a, a); pinned(a, b) }
    func boxed(a int, b any) {}
    func g(a, b int) {}
    func pinned(a, b int) {}
    var _ = pinned
    `)
    .is_empty()
}

test "recursion that swaps two values finds them once" {
  expect groups_in(`func f(a, b int) { f(b, a) }`) == ["f(a b)"]
}

test "a function whose every subset is a group doesn't stall the search" {
  names = List.filled_by(30, number => "p{number}")
  calls = names.map(
    left_out => "f({names.map(name => if name == left_out { "0" } else { name }).join(", ")})"
  )
  groups = groups_in("func f({names.join(", ")} int) \{ {calls.join("; ")} }")
  expect 30 <= groups.size <= 30 * max_carriers_per_variable
}

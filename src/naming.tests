import ./plan
import ./samples { inspect }

fn names_in(declarations: Str) -> List<Text> {
  package = inspect(declarations)
  name_structs(package, plan.make(package, 2).bundles)
    .map(it => "{it.type_name}: {it.fields.join(" ")}")
}

test "a field has its value's commonest name, or else its longest" {
  expect names_in(`
    func f(day, v int) { g(day, v) }
    func g(day, venue int) { h(day, venue) }
    func h(weddingDate, place int) {}
    `)
    == ["dayVenueParams: day venue"]
}

test "two fields never share a name" {
  expect names_in(`func f(aa, b int) { g(aa, b) }; func g(b, aa int) {}`) == ["aaBParams: aa b"]
}

test "a struct's name is new to the package, and isn't exported" {
  expect names_in(`
    func f(Été, b int) { g(Été, b) }
    func g(Été, b int) { étéBParams := 1; _ = étéBParams }
    func h(Été, b string) { i(Été, b) }
    func i(Été, b string) {}
    `)
    == ["étéBParams2: Été b", "étéBParams3: Été b"]
}

test "a variable is params unless that's taken" {
  style = StructStyle { stem: "aB", type_name: "aBParams", fields: ["a", "b"] }
  expect name_variable(style, _ => false) == "params"
  expect name_variable(style, name => name == "params") == "aB"
  expect name_variable(style, name => name is "params" | "aB") == "aB2"
}

test "a variable has the user's name for it, with the first number that makes that free" {
  style = StructStyle { stem: "aB", type_name: "shoot", fields: ["a", "b"], variable: "booked" }
  expect name_variable(style, name => name == "params") == "booked"
  expect name_variable(style, name => name is "booked" | "booked3") == "booked2"
  expect name_variable(style, name => name is "booked" | "booked2") == "booked3"
}

expect stem_of(["İsim", "yaş"]) == "isimYaş"

// A later run leaves the structs of an earlier one out of its own.
import server/scenarios { run_command }
import ../main { with_files }

test "a second run doesn't put a struct inside another" with scenarios {
  source = `
    package p
    func f(a, b, c int) { g(a, b, c); h(a, b); h(1, 2) }
    func g(a, b, c int) {}
    func h(a, b int) {}
    `

  with_files([("p/a.go", source)], () => {
    expect run_command("p").stdout == "aBParams\{a, b} removes 3 arguments\n  taken by f, g, h\n"
    expect run_command("p").stdout == "There's nothing to bundle.\n"
  })
}

test "a later run knows a struct whose comment ended up after other code" with scenarios {
  source = `
    package p
    var url = "http://x"; func f(a, b, c int) { g(a, b, c); h(a, b); h(1, 2) }
    func g(a, b, c int) {}
    func h(a, b int) {}
    `

  with_files([("p/a.go", source)], () => {
    expect run_command("p").stdout == "aBParams\{a, b} removes 3 arguments\n  taken by f, g, h\n"
    expect run_command("p").stdout == "There's nothing to bundle.\n"
  })
}

test "a pointer to an earlier struct doesn't become a field, but other pointers do" with scenarios {
  (written, is_field) =
    each(("*shoot", false), ("* shoot", false), ("*mine", true), ("[]*shoot", true))

  source = """
    package p
    // shoot holds values that are passed along together.
    type shoot struct\{ a, b int }
    type mine struct\{ a, b int }
    func f(s {written}, c int) \{ g(s, c) }
    func g(s {written}, c int) \{}
    """

  with_files([("p/a.go", source)], () => {
    expect run_command("p").stdout
      == if is_field {
        "sCParams\{s, c} removes 1 argument\n  taken by f, g\n"
      } else {
        "There's nothing to bundle.\n"
      }
  })
}

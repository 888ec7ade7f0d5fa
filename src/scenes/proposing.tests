// What --propose prints, and that giving it back does what a plain run would.
import server/scenarios { CommandResult, read_file, run_command, write_file }
import ../main { with_files }
import ./exported { plugin }
import ./search { studio }

pub const booking = `
  package main

  type Reserver interface {
    Reserve(date, venue string, start, end int)
  }

  type Studio struct{}

  func (s Studio) Reserve(date, venue string, start, end int) {
    s.book("a walk-in", date, venue, start, end)
  }

  func (s Studio) book(couple, date, venue string, start, end int) {
    confirm(date, venue, couple, start, end)
  }

  func confirm(day, place, couple string, from, until int) {
    println(couple, quote(day, place, from, until))
  }

  func quote(date, venue string, start, end int) int {
    println(date, venue)
    return 150 * (end - start)
  }

  func mail(to, text string) { send(to, text) }
  func send(to, text string) { println(to, text) }

  func main() {
    date, venue, start, end := "12 June", "Orchard Barn", 13, 22
    println(quote(date, venue, start, end))
    Studio{}.book("Ada and Lin", date, venue, start, end)
    mail("ada", "Booked")
    mail("lin", "Booked")
  }
  `

test "--propose prints the structs in place of the report, and changes no file" with scenarios {
  with_files([("p/main.go", booking)], () => {
    expect run_command(each("--propose p", "-n --propose p")) == CommandResult {
      stdout: `
        # calls: 5, literals: 2
        dateVenueParams{date, venue, start, end}
          Studio.book(date, venue, start, end)
          confirm(day, place, from, until)
          quote(date, venue, start, end)

        # calls: 3, literals: 2
        toTextParams{to, text}
          mail(to, text)
          send(to, text)

        `,
    }

    expect read_file("p/main.go") == booking
    expect run_command("--propose --min-size 6 p")
      == CommandResult { stdout: "# There's nothing to bundle.\n" }
  })
}

// What's left of f's group has to wait for the second round, though it removes more than dot's.
const two_rounds = `
  package p
  func line(x1, y1, x2, y2 int) { dot(x2, y2); dot(x1, y1) }
  func dot(x, y int) {}
  func f(a, b, c, d int) { g(a, b, c); h(d, c) }
  func g(a, b, c int) {}
  func h(d, c int) {}
  func init() { f(1, 2, 3, 4); f(1, 2, 3, 4); h(1, 2); h(1, 2); h(1, 2); h(1, 2) }
  `

test "a proposal lists the structs round by round, and a line for each time one is taken"
    with scenarios {
  with_files([("p/a.go", two_rounds)], () => {
    expect run_command("--propose p").stdout == `
      # calls: 7, literals: 6
      cDParams{c, d}
        f(c, d)
        h(c, d)

      # calls: 2, literals: 0
      x1Y1Params{x1, y1}
        line(x1, y1)
        line(x2, y2)
        dot(x, y)

      # calls: 3, literals: 2
      aBParams{a, b}
        f(a, b)
        g(a, b)

      `
  })
}

test "a proposal counts a function's calls once for each time that it takes the struct"
    with scenarios {
  source = `
    package main
    func line(x1, y1, x2, y2 int) { dot(x1, y1); dot(x2, y2) }
    func dot(x, y int)            { println(x, y) }
    func main() { line(0, 0, 3, 4) }
    `

  with_files([("p/a.go", source)], () => {
    expect run_command("--propose p") == CommandResult {
      stdout: `
        # calls: 4, literals: 2
        x1Y1Params{x1, y1}
          line(x1, y1)
          line(x2, y2)
          dot(x, y)

        `,
    }
  })
}

const blank_functions = `
  package p
  func _(a, b int) {}
  func _(a, b int) { g(a, b) }
  func _(a, b int) { g(a, b) }
  func g(a, b int) {}
  `

test "a proposal tells apart the functions that are named _" with scenarios {
  with_files([("p/a.go", blank_functions)], () => {
    expect run_command("--propose p").stdout
      == "# calls: 2, literals: 0\naBParams\{a, b}\n  _@2(a, b)\n  _@3(a, b)\n  g(a, b)\n"
  })
}

test "an unedited proposal revises the files as a plain run does" with scenarios {
  source = each(booking, studio, two_rounds, blank_functions, plugin)
  options = each("", "--exported", "--min-size 3")
  with_files([("plain/a.go", source), ("p/a.go", source)], () => {
    write_file("choices.txt", run_command("{options} --propose p").stdout)
    expect run_command("{options} --choices choices.txt p").exit_code == 0
    expect run_command("{options} plain").exit_code == 0
    expect read_file("p/a.go") == read_file("plain/a.go")
  })
}

// Parameters that can't become fields.
import server/scenarios { CommandResult, run_command }
import ../main { with_choices, with_files }

const bill = `
  package main

  type studio struct{ name string }
  type tally struct{ n int }

  func (t *tally) add() { t.n++ }
  func raise(n *int64)  { *n++ }

  func bill(s *studio, price int64, visits, extras tally, code [4]byte, couple string, hours int) {
    raise(&price)
    visits.add()
    count := &extras.n
    *count++
    copy(code[:], "paid")
    name := &s.name
    hours += len(*name)
    show(s, price, visits, extras, code, couple, hours)
  }

  func show(s *studio, price int64, visits, extras tally, code [4]byte, couple string, hours int) {
    println(s.name, price, visits.n, extras.n, code[0], couple, hours)
  }

  func main() { bill(&studio{"a"}, 4, tally{}, tally{}, [4]byte{}, "ann", 2) }
  `

test "a parameter whose address is taken stays one, and the others are bundled" with scenarios {
  with_files([("p/a.go", bill)], () => {
    expect run_command("--propose p") == CommandResult {
      stdout: `
        # calls: 2, literals: 1
        sCoupleParams{s, couple, hours}
          bill(s, couple, hours)
          show(s, couple, hours)

        `,
    }
  })
}

test "a parameter whose address is taken can't be chosen, starred or not" with scenarios {
  name = each("price", "visits", "extras", "code")
  chosen = "{each("", "*")}order\{a, b}\nshow(couple, {name})\nbill(couple, {name})"
  with_choices(bill, chosen, () => {
    expect run_command("--choices choices.txt p") == CommandResult {
      exit_code: 2,
      stderr: "bundler: choices.txt:3: bill's {name} can't become a field: its address, or a part's, may be taken\n",
    }
  })
}

test "a parameter whose address is taken before a := is refused for the :=" with scenarios {
  source = `
    package main
    func raise(n *int) { *n++ }
    func bill(price, hours int) {
      raise(&price)
      price, tax := price+1, 2
      show(price+tax, hours)
    }
    func show(price, hours int) { println(price, hours) }
    func main() { bill(150, 9) }
    `

  with_choices(source, "order\{price, hours}\n  show(price, hours)\n  bill(price, hours)\n", () => {
    expect run_command("--choices choices.txt p") == CommandResult {
      exit_code: 2,
      stderr: "bundler: choices.txt:3: bill's price can't become a field: a := assigns to it\n",
    }
  })
}

test "a parameter stays one if only another platform takes its address" with scenarios {
  source = `
    package main
    type meter int
    func bill(m meter, couple string, hours int) { m.tick(); show(m, couple, hours) }
    func show(m meter, couple string, hours int) { println(m, couple, hours) }
    func main() { bill(0, "ann", 9) }
    `

  files: List<(Str, Str)> = [
    ("p/a.go", source),
    ("p/off.go", "//go:build !debug\n\npackage main; func (meter) tick() \{}"),
    ("p/on.go", "//go:build debug\n\npackage main; func (m *meter) tick() \{ *m++ }"),
  ]

  with_files(files, () => {
    expect run_command("--propose p") == CommandResult {
      stdout: `
        # calls: 2, literals: 1
        coupleHoursParams{couple, hours}
          bill(couple, hours)
          show(couple, hours)

        `,
    }
  })
}

const word = `
  package main

  func word(text string, pos, n int) {
    skip := func() int { pos++; return pos + len(text) }
    println(text[pos:skip()])
    n++
    rest(text, pos, n)
  }

  func rest(text string, pos, n int) { println(text[pos:], n) }

  func main() { word("abcdef", 0, 1) }
  `

test "a parameter that a closure assigns to stays one, and the others are bundled" with scenarios {
  chosen = "{each("", "*")}cursor\{text, pos}\n  rest(text, pos)\n  word(text, pos)\n"
  with_choices(word, chosen, () => {
    expect run_command("--choices choices.txt p") == CommandResult {
      exit_code: 2,
      stderr: "bundler: choices.txt:3: word's pos can't become a field: a closure may assign to it, or to a part\n",
    }

    expect run_command("p") == CommandResult {
      stdout: "textNParams\{text, n} removes 2 arguments\n  taken by word, rest\n",
    }
  })
}

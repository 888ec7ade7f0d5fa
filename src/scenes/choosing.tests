// Making just the structs that --choices lists, or refusing them.
import server/scenarios { CommandResult, read_file, run_command, write_file }
import ../main { with_choices, with_files }
import ./proposing { booking }
import ./search { counter, split_by_effects }

const shoot = `
  # calls: 5, literals: 2
  shoot{place, day, begins, ends} as booked  # I like this one.
    quote(venue, date, start, end)

      Studio.book( venue,date,start,end )
  confirm(place, day, from, until)
  `

test "--choices makes just my structs, with my names, and later runs know them" with scenarios {
  with_choices(booking, shoot, () => {
    expect run_command("--choices choices.txt p") == CommandResult {
      stdout: "shoot\{place, day, begins, ends} removes 15 arguments\n  taken by Studio.book, confirm, quote\n",
    }

    revised = read_file("p/main.go") else ""
    for part in [
      "type shoot struct \{\n\tplace  string\n\tday    string\n\tbegins int\n\tends   int\n}",
      `s.book("a walk-in", shoot{day: date, place: venue, begins: start, ends: end})`,
      "book(couple string, booked shoot) \{\n\tconfirm(booked, couple)",
      "println(booked.day, booked.place)",
      `booked := shoot{place: venue, day: date, begins: start, ends: end}`,
      "func mail(to, text string)",
    ] {
      expect revised.contains(part)
    }

    expect run_command("--propose p").stdout
      == "# calls: 3, literals: 2\ntoTextParams\{to, text}\n  mail(to, text)\n  send(to, text)\n"

    write_file("choices.txt", "both\{a, b}\nStudio.book(couple, booked)\nconfirm(couple, booked)")
    expect run_command("--choices choices.txt p").stderr
      == "bundler: choices.txt:2: Studio.book's booked can't become a field: it's a struct from an earlier run\n"
  })
}

test "--choices needs a file that can be read, and no --propose" with scenarios {
  with_choices(booking, shoot, () => {
    run = run_command(
      each("--choices lost.txt p", "--choices p p", "--propose --choices choices.txt p")
    )
    expect run.exit_code == 2 and run.stdout == "" and run.stderr != ""
    expect read_file("p/main.go") == booking
  })
}

test "chosen structs are reported best first, whatever --min-size is" with scenarios {
  chosen = `
    party{couple, venue}
      Studio.book(couple, venue)
      confirm(couple, place)

    hours{_, _, start, end}
      Studio.book(date, venue, start, end)
      confirm(day, place, from, until)
      quote(date, venue, start, end)
    `

  with_choices(booking, chosen.replace("\n", "\r\n"), () => {
    expect run_command("-n --min-size 4 --choices choices.txt p") == CommandResult {
      stdout: `
        hours{start, end} removes 5 arguments
          taken by Studio.book, confirm, quote
        party{couple, venue} removes 3 arguments
          taken by Studio.book, confirm

        `,
    }

    expect read_file("p/main.go") == booking
  })
}

test "a variable's name gets a number only in the functions where it's taken" with scenarios {
  source = `
    package p
    func f(a, b, c, d int) { at2 := 0; g(a, b); g(c, at2) }
    func g(a, b int) {}
    func h(at, b int) {}
    `

  with_choices(source, "s\{x, y} as at\nh(at, b)\nf(c, d)\nf(a, b)\ng(a, b)", () => {
    expect run_command("--choices choices.txt p").exit_code == 0
    expect read_file("p/main.go")?.ends_with(`
      func f(at s, at3 s) { at2 := 0; g(at); g(s{x: at3.x, y: at2}) }
      func g(at s)        {}
      func h(at2 s)       {}

      `)
      == true
  })
}

test "choices with no struct make none, and nothing is searched for" with scenarios {
  with_choices(each(copy booking, counter + split_by_effects(5)), each("", "# Nothing.\n"), () => {
    before = read_file("p/main.go")
    expect run_command("--choices choices.txt p")
      == CommandResult { stdout: "There's nothing to bundle.\n" }
    expect read_file("p/main.go") == before
  })
}

test "wrong choices change no file, and name the first line at fault" with scenarios {
  ordered = `
    package main
    var n int
    func next() int { n++; return n }
    func book(start, id, end int) { quote(start, end); println(id) }
    func quote(start, end int)    { println(start, end) }
    func main()                   { book(next(), next(), next()) }
    `

  (source, chosen, message) = each(
    (
      booking,
      "hours\{start, end}\n  Studio.book(start, end)\n  Studio.Reserve(start, end)\n  quote(start, end)\n",
      "3: Studio.Reserve keeps its signature: it satisfies an interface",
    ),
    (
      booking,
      `
        hours{start, end}
          Studio.book(start, end)
          quote(start, end)

        # This wants quote's start as well.
        opening{date, start}
          confirm(day, from)
          quote(date, start)
        `,
      "8: quote's start is already chosen, on line 3",
    ),
    (
      ordered,
      "hours\{start, end}\n  book(start, end)\n  quote(start, end)\n",
      "2: book has no place for hours that keeps its arguments' side effects in order",
    ),
  )

  with_choices(source, chosen, () => {
    expect run_command("--choices choices.txt p")
      == CommandResult { exit_code: 2, stderr: "bundler: choices.txt:{message}\n" }
    expect read_file("p/main.go") == source
  })
}

test "a struct can't have a name from another platform's file" with scenarios {
  files: List<(Str, Str)> = [
    ("p/main.go", `package main; func book(start, end int) {}; func quote(start, end int) {}`),
    ("p/clock_plan9.go", "package main\n\nconst hours = 24\n"),
    (
      "choices.txt",
      "# It's free here.\nhours\{start, end}\n  book(start, end)\n  quote(start, end)\n",
    ),
  ]

  with_files(files, () => {
    expect run_command("--choices choices.txt p") == CommandResult {
      exit_code: 2,
      stderr: "bundler: choices.txt:2: hours is already a name in the package's source files\n",
    }
  })
}

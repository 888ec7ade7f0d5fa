// Choices that pass a struct by pointer.
import server/scenarios { CommandResult, read_file, run_command, write_file }
import ../main { with_choices }
import ./proposing { booking }

const starred_shoot = `
  *shoot{date, venue, start, end} as booked
    Studio.book(date, venue, start, end)
    confirm(day, place, from, until)
    quote(date, venue, start, end)
  `

test "a starred struct is passed by pointer, and later runs know it" with scenarios {
  with_choices(booking, starred_shoot, () => {
    expect run_command("--choices choices.txt p") == CommandResult {
      stdout: "*shoot\{date, venue, start, end} removes 15 arguments\n  taken by Studio.book, confirm, quote\n",
    }

    revised = read_file("p/main.go") else ""
    for part in [
      "// shoot holds values that are passed along together.\ntype shoot struct \{",
      `s.book("a walk-in", &shoot{date: date, venue: venue, start: start, end: end})`,
      "book(couple string, booked *shoot) \{\n\tconfirm(booked, couple)",
      "confirm(booked *shoot, couple string) \{\n\tprintln(couple, quote(booked))",
      "quote(booked *shoot) int \{\n\tprintln(booked.date, booked.venue)",
      "booked := &shoot\{date: date, venue: venue, start: start, end: end}\n\tprintln(quote(booked))",
    ] {
      expect revised.contains(part)
    }

    expect run_command("--propose p") == CommandResult {
      stdout: "# calls: 3, literals: 2\ntoTextParams\{to, text}\n  mail(to, text)\n  send(to, text)\n",
    }

    write_file(
      "again.txt",
      "order\{who, what}\nStudio.book(couple, booked)\nconfirm(couple, booked)",
    )
    expect run_command("--choices again.txt p") == CommandResult {
      exit_code: 2,
      stderr: "bundler: again.txt:2: Studio.book's booked can't become a field: it's a struct from an earlier run\n",
    }

    expect read_file("p/main.go") == revised
  })
}

test "starred and plain structs may be mixed in one function" with scenarios {
  chosen = `
    party{couple, _, venue}  # by value
      Studio.book(couple, date, venue)
      confirm(couple, day, place)

      * hours{start, end}
      quote(start, end)
      confirm(from, until)
      Studio.book(start, end)
    `

  with_choices(booking, chosen.replace("\n", "\r\n"), () => {
    expect run_command("--choices choices.txt p") == CommandResult {
      stdout: `
        *hours{start, end} removes 5 arguments
          taken by Studio.book, confirm, quote
        party{couple, venue} removes 3 arguments
          taken by Studio.book, confirm

        `,
    }

    expect read_file("p/main.go")?.contains(
      "book(coupleVenue party, date string, params *hours) \{\n\tconfirm(date, coupleVenue, params)"
    ) == true
  })
}

test "a library's exported function takes a starred struct that's exported" with scenarios {
  source = `
    package rates

    func Book(date, venue string, extras ...string) int {
      return Quote(date, venue) + len(extras)
    }

    func Quote(date, venue string) int {
      return len(date) + len(venue)
    }

    func Sample() int { return Book("12 June", "Orchard Barn", "album") }
    `

  with_choices(source, "*Shoot\{Date, Venue} as s\nBook(date, venue)\nQuote(date, venue)\n", () => {
    expect run_command("--exported --choices choices.txt p") == CommandResult {
      stdout: "*Shoot\{Date, Venue} removes 2 arguments\n  taken by Book, Quote\n",
    }

    revised = read_file("p/main.go") else ""
    expect revised.contains("func Book(s *Shoot, extras ...string) int \{\n\treturn Quote(s) + ")
    expect revised.contains(`Book(&Shoot{Date: "12 June", Venue: "Orchard Barn"}, "album")`)
  })
}

test "a second star is at fault, and so is a starred struct's name on a plain one" with scenarios {
  (chosen, message) = each(
    (
      "# One star is enough.\n**note\{to, text}\n  mail(to, text)\n  send(to, text)\n",
      `2: expected a struct, as in name{a, b} or name{a, b} as variable`,
    ),
    (
      `
        *note{to, text}
          mail(to, text)
          send(to, text)
        note{date, venue}
          confirm(day, place)
          quote(date, venue)
        `,
      "4: note is already a struct, on line 1",
    ),
  )

  with_choices(booking, chosen, () => {
    expect run_command("--choices choices.txt p")
      == CommandResult { exit_code: 2, stderr: "bundler: choices.txt:{message}\n" }
    expect read_file("p/main.go") == booking
  })
}

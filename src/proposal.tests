test "blank lines, spacing, CRLF, comments and a byte-order mark don't matter" {
  text = each(
    "# calls: 5\nshoot\{day, _} as booked\n\n  Studio.book(date, x)\n  f(a, b)\n",
    "\u{feff}#\r\n\tshoot \{ day,_ }as\tbooked # \{(\r\n \r\nStudio . book ( date ,x )#\r\n\u{a0}f(a,b)",
  )

  expect read(text) == [
    Entry {
      line: 2,
      heading: Heading { name: "shoot", columns: ["day", "_"], variable: "booked" },
      takers: [
        Taker { line: 4, use: Use { function: "Studio.book", parameters: ["date", "x"] } },
        Taker { line: 5, use: Use { function: "f", parameters: ["a", "b"] } },
      ],
    },
  ]
}

expect read("# There's nothing to bundle.\n").is_empty()
expect read(`as{as} as as`)[0].heading == Heading { name: "as", columns: ["as"], variable: "as" }

test "a star may have any spacing, and isn't part of the name" {
  line = each(`*s{a, b}`, ` * s {a, b} # **`, "\u{feff}*\ts\{a, b}", "\u{a0}*\u{a0}s\{a, b}")
  expect read(line)[0].heading
    == Heading { name: "s", columns: ["a", "b"], variable: none, is_starred: true }
}

test "a malformed struct's line still ends the struct above it" {
  line = each(
    `s{a, b`,
    `{a, b}`,
    `s t{a, b}`,
    `s{a b}`,
    `s{a,, b}`,
    `s{a, b,}`,
    `s{a, b}}`,
    `s{{a, b}`,
    `s{a, b} v`,
    `s{a, b} as`,
    `s{a, b} asv`,
    `s{a, b} as v w`,
    `s{a, b} as v,w`,
    `s{a, # b}`,
    `*{a, b}`,
    `**s{a, b}`,
    `* * s{a, b}`,
    `*s*{a, b}`,
    `*s{*a, b}`,
    `*s{a, b} as *v`,
  )

  expect read("first\{a, b}\n{line}")[1..] == [Entry { line: 2, heading: none }]
}

test "any other malformed line belongs to the struct above it" {
  line = each(
    "f",
    "f(a, b",
    "f a, b)",
    "(a, b)",
    "f g(a, b)",
    "f.(a, b)",
    "f(a b)",
    "f(a, b,)",
    "f(a, b);",
    "f(a, b) g(a, b)",
    "f((a, b)",
    `f{a, b)`,
    `f(a, b) {`,
    "f(a, b) as v",
    "}",
  )

  expect read("first\{a, b}\n{line}").map(entry => entry.takers) == [[Taker { line: 2, use: none }]]
}

test "a function's line is no way to begin" {
  expect read("\nf(a, b)") == [Entry { line: 2, heading: none }]
}

test "every line that has more than a comment is kept, in order" (text: Text) {
  lines = read(text).flat_map(entry => [entry.line] + entry.takers.map(taker => taker.line))
  expect lines.is_sorted()
  expect lines.size == text.lines().count(line => not unicode.words(line.cut('#').0).is_empty())
}

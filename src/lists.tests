import ./edits { Edit }

// Reverses a list whose items are the capital letters. Spacing is left to go/format.
fn reversed(text: Str) -> Text {
  var spans = List<Span>()
  for at, byte in text.bytes {
    if byte is 'A'..='Z' { spans.push(Span { start: at, end: at + 1 }) }
  }

  whole = Span { start: 0, end: text.size }
  list = split(text, whole, spans)
  edits.apply(text, [Edit { span: whole, pieces: join(list.items.reversed(), list.layout) }])
}

test reversed {
  "A, B"                           => "B,A"
  "A,\nB,"                         => "B,A"
  "\nA,\nB,\n"                     => "\nB,\nA,\n"
  "/*a*/ A /*a,*/, /*/b*/ B /*é*/" => "/*/b*/B/*é*/,/*a*/A/*a,*/"
  "A, // a, b\n// b\nB, // c\n"    => "\n// b\nB,// c\nA,// a, b\n"
  "A, /*\n*/ B"                    => "\n/*\n*/\nB,\nA,\n"
}

test "a merged item has all of the comments" {
  items = [
    Item { pieces: [], after: ["// a"] },
    Item { pieces: [], before: ["// b"], after: ["// c"] },
  ]
  expect merge(items, "x")
    == Item { pieces: [:text("x")], before: ["// b"], after: ["// a", "// c"] }
}

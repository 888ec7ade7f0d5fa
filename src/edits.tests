fn replacement(start: Size, end: Size, take pieces: List<Piece>) -> Edit {
  Edit { span: Span { start, end }, pieces }
}

expect apply("abc", []) == "abc"

test "an insertion goes before an edit that starts at the same place" {
  expect apply("abc", [replacement(1, 2, [:text("B")]), insertion(1, "<"), insertion(3, ">")])
    == "a<Bc>"
}

test "inner edits move with the text that they're in, or are dropped with it" {
  (x, y) = (Span { start: 2, end: 3 }, Span { start: 5, end: 6 })
  expect apply("f(x, y, z)", [
    replacement(2, 3, [:text("p.x")]),
    replacement(8, 9, [:text("p.z")]),
    replacement(2, 9, [:source(y), :text("; "), :source(x)]),
  ]) == "f(y; p.x)"
}

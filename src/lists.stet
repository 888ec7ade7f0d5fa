// Takes apart a list of parameters or arguments, and writes one, without losing its comments.
import ./edits { Piece }
import ./golang { Span }

pub data Item { pieces: List<Piece>, before: List<Text> = [], after: List<Text> = [] }
pub type Layout = one_line | line_each
pub data CommaList { items: List<Item>, layout: Layout }

// `spans` are the items, in order. All else in `list` has to be commas, comments and white space.
pub fn split(text: Str, list: Span, spans: [Span]) -> CommaList {
  require not spans.is_empty()

  opening = text[list.start..spans[0].start]
  var items = spans.map(span => Item { pieces: [:source(span)] })
  items[0].before = comments_in(opening)
  for index in 1..spans.size {
    gap = read_gap(text[spans[index - 1].end..spans[index].start])
    items[index - 1].after = gap.trailing
    items[index].before = gap.leading
  }

  items[spans.size - 1].after = comments_in(text[spans[spans.size - 1].end..list.end])

  needs_lines =
    opening.has('\n') or items.any(item => item.before.any(ends_line) or item.after.any(ends_line))
  CommaList { items, layout: if needs_lines { :line_each } else { :one_line } }
}

// Go ends a statement at a comment that holds a line break, too.
fn ends_line(comment: Str) -> Bool { comment.starts_with("//") or comment.has('\n') }

pub fn comments_in(gap: Str) -> List<Text> {
  found = read_gap(gap)
  found.trailing + found.leading
}

// The comments between two items, divided into those about the first and those about the second.
data Gap { trailing: List<Text> = [], leading: List<Text> = [] }

// A comment is about the first item if it's before the comma, or on a line that the comma ends.
fn read_gap(text: Str) -> Gap {
  var gap = Gap {}, rest = text, is_on_first_line = true
  while not rest.is_empty() {
    var size = 1
    if rest[0] == '/' {
      size = comment_size(rest)
      gap.leading.push(rest[..size])
    } else if is_on_first_line and rest[0] is ',' | '\n' {
      gap.trailing.append(replace(edit gap.leading, []))
      is_on_first_line = rest[0] == ','
    }

    rest = rest[size..]
  }

  gap
}

fn comment_size(text: Str) -> Size {
  if text.starts_with("//") { return text.find_or_end('\n') }
  inside = text[2..].find_bytes("*/") else panic("Go's parser only accepts a closed comment")
  inside + "/**/".size
}

pub fn join(items: [Item], layout: Layout) -> List<Piece> {
  var pieces: List<Piece> = if layout == :line_each { [:text("\n")] } else { [] }
  for index, item in items {
    (before, after) = match layout {
      :one_line => (
        item.before.join(" "),
        item.after.join(" ") + if index + 1 < items.size { "," } else { "" },
      )
      :line_each => (on_own_lines(item.before), ",{at_line_end(item.after)}\n")
    }

    pieces += [:text(before)] + item.pieces + [:text(after)]
  }

  pieces
}

pub fn on_own_lines(comments: [Text]) -> Text { comments.map(comment => "{comment}\n").join("") }

pub fn at_line_end(comments: [Text]) -> Text {
  copy comments
    .map(comment => comment + if ends_line(comment) { "\n" } else { " " })
    .join("")
    .trim_end()
}

// An item that replaces several, and keeps their comments.
pub fn merge(items: [Item], take text: Text) -> Item {
  Item {
    pieces: [:text(text)],
    before: items.flat_map(item => copy item.before),
    after: items.flat_map(item => copy item.after),
  }
}

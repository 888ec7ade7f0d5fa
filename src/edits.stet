// Changes to a file's text. They may nest, as calls do.
import ./golang { Span }

// New text, or a span of the old text with any edits that are inside it.
pub type Piece = text(Text) | source(Span)

// Two edits either lie apart, or one is inside the other. The inner one then only shows where the
// outer one's pieces include it.
pub data Edit { span: Span, pieces: List<Piece> }

pub fn insertion(at: Size, take text: Text) -> Edit {
  Edit { span: Span { start: at, end: at }, pieces: [:text(text)] }
}

pub fn apply(text: Str, edits: [Edit]) -> Text {
  // An edit comes before those inside it, and after any insertion at its start.
  sorted = edits.sorted_by(it => (it.span.start, it.span.start < it.span.end, -it.span.end))
  var output = ""
  write(edit output, text, Span { start: 0, end: text.size }, sorted)
  output
}

fn write(edit output: Text, text: Str, span: Span, edits: [Edit]) {
  var done = span.start
  for index in edits.partition_point(it => it.span.start < span.start)..edits.size {
    change = edits[index]
    if change.span.end > span.end { break }
    if change.span.start < done { continue }  // It's inside one that has been written.

    output.add(text[done..change.span.start])
    for piece in change.pieces {
      match piece {
        :text(new) => output.add(new)
        :source(inner) => write(edit output, text, inner, edits[index + 1..])
      }
    }

    done = change.span.end
  }

  output.add(text[done..span.end])
}
